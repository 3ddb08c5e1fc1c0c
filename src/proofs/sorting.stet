// Why sorting a chunk gives each pile a run of just its own records.
part of scatter

spec fn total_of(bytes: [u8], format: Format, pile_of: [u8], pile: Int) -> Int {
  (pile_of.count(each => each == pile) << 32) + run_of(bytes, format, pile_of, pile).size
}

spec fn run_start(totals: [u64], pile: Int) -> Int {
  claim result >= 0

  if pile <= 0 { return 0 }
  run_start(totals, pile - 1) + (totals.get(pile - 1) else 0) % (1 << 32) + block_size
}

proof fn run_is_short(bytes: [u8], format: Format, pile_of: [u8], pile: Int) {
  require pile_of.size < bounds(format.blanked(bytes)).size
  claim run_of(bytes, format, pile_of, pile).size <= bounds(format.blanked(bytes))[pile_of.size]

  if pile_of.size > 0 {
    run_is_short(bytes, format, pile_of[..pile_of.size - 1], pile)
  }
}

proof fn run_grows(bytes: [u8], format: Format, pile_of: [u8], count: Int, pile: Int) {
  require 0 <= count <= pile_of.size
  claim run_of(bytes, format, pile_of[..count], pile).size
    <= run_of(bytes, format, pile_of, pile).size

  if count < pile_of.size {
    run_grows(bytes, format, pile_of[..pile_of.size - 1], count, pile)
  }
}

spec fn has_sizes(totals: [u64], bytes: [u8], format: Format, pile_of: [u8], piles: Int) -> Bool {
  piles <= totals.size and every pile in 0..piles {
    totals[pile] % (1 << 32) == run_of(bytes, format, pile_of, pile).size
  }
}

proof fn sizes_of_runs(bytes: [u8], format: Format, pile_of: [u8], totals: [u64], piles: Int) {
  require bytes.size < 1 << 32,
    pile_of.size < bounds(format.blanked(bytes)).size,
    piles <= totals.size
  require every pile in 0..piles { totals[pile] == total_of(bytes, format, pile_of, pile) }
  claim has_sizes(totals, bytes, format, pile_of, piles)

  prove every pile in 0..piles { run_of(bytes, format, pile_of, pile).size < 1 << 32 } by {
    run_is_short(bytes, format, pile_of, pile)
  }
}

proof fn runs_are_apart(totals: [u64], earlier: Int, later: Int) {
  require earlier <= later
  decreases later - earlier
  claim run_start(totals, earlier) <= run_start(totals, later)

  if earlier < later { runs_are_apart(totals, earlier, later - 1) }
}

// So much of a run is in place, and it goes on at `next`.
spec fn is_filled(runs: [u8], next: Int, run: [u8], start: Int) -> Bool {
  next == start + run.size and (run.is_empty() or appears_at(runs, run, start))
}

spec fn has_filled(
  runs: [u8],
  next: [u32],
  bytes: [u8],
  format: Format,
  done: [u8],
  totals: [u64],
  piles: Int,
) -> Bool {
  piles <= next.size and every pile in 0..piles {
    is_filled(runs, next[pile], run_of(bytes, format, done, pile), run_start(totals, pile))
  }
}

// The record at `at` has been copied, perhaps with more bytes, which stay within a block.
proof fn fill_one(
  before: [u8],
  runs: [u8],
  next_before: [u32],
  next: [u32],
  bytes: [u8],
  format: Format,
  pile_of: [u8],
  at: Int,
  totals: [u64],
  piles: Int,
) {
  require 0 <= at < pile_of.size,
    pile_of[at] < piles,
    has_sizes(totals, bytes, format, pile_of, piles)
  require has_filled(before, next_before, bytes, format, pile_of[..at], totals, piles)

  (pile, record) = (Int(pile_of[at]), lines.nth_record(bytes, at, format))
  to = Int(next_before[pile])

  require runs.size == before.size, appears_at(runs, record, to), next.size == next_before.size
  require every i in 0..runs.size {
    to <= i < to + record.size + block_size or runs[i] == before[i]
  }

  require every other in 0..piles {
    next[other] == if other == pile { to + record.size } else { next_before[other] }
  }

  claim has_filled(runs, next, bytes, format, pile_of[..at + 1], totals, piles)

  run_grows(bytes, format, pile_of, at + 1, pile)
  prove every other in 0..piles {
    is_filled(
      runs,
      next[other],
      run_of(bytes, format, pile_of[..at + 1], other),
      run_start(totals, other),
    )
  } by {
    if other < pile { runs_are_apart(totals, other + 1, pile) }
  }
}
