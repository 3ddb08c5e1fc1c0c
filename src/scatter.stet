// Scatters records at random among piles, on several cores. Each core takes a chunk of the input,
// and sorts its records by pile. Whatever depends on the earlier chunks is done in a short turn, so
// the piles are those that one core would make, a record at a time.
part proofs/sorting

import cores
import io
import random
import tasks
import ./field { Field, MissingField }
import ./keys { Keys }
import ./lines { block_size, bounds, lists_bounds }
import ./pieces { Pieces }
import ./pile { Aside, Pile, PileBuffer, Put }
import ./plan { PileCount, Plan }
import ./quotes { Format, Quoting }
import ./record { Partial, Record }
import ./settings { Settings }
import ./shelf { Shelf }
import ./source { Source }
import ./temp
import ./word_arrays { word, word_size, words }

// A number for each pile, with room for any byte as the pile's number.
type ByPile = [Int; 256]

// What each chunk's turn passes on to the next.
data Tally {
  rng: random.Rng,
  partial: Partial,
  lines: Size = 0,
  sizes: ByPile = [0; 256],
  records: ByPile = [0; 256],
}

locked port Input = Shelf<Source>
locked port Turns = Shelf<Tally>

// Each pile's buffer has its own lock.
port Buffers {
  put(pile: Int, at: Size, piece: [u8], edit spare: List<u8>) -> Put
  flush(pile: Int, file: io.File) fails io.Error
}

locked type LockedBuffer { buffer: PileBuffer, is_awaited: Bool = false }

const buffer_moved = tasks.Notify.new()

LockedBuffer is Buffers {
  fn put(edit self, _pile: Int, at: Size, piece: [u8], edit spare: List<u8>) -> Put {
    outcome = @buffer.put(at, piece, edit spare)
    match outcome {
      :too_early => @is_awaited = true
      :held(_) => {}
      else => if replace(edit @is_awaited, false) { buffer_moved.wake_all() }
    }

    outcome
  }

  fn flush(edit self, _pile: Int, file: io.File) fails io.Error { @buffer.flush(file) }
}

// Returns the piles that got any records. `ahead` begins with what `source` has read ahead. `aside`
// goes with its first record.
pub fn into_piles(
  take source: Source,
  ahead: [u8],
  count: PileCount,
  seed: u64,
  settings: Settings,
  take aside: Aside? = none,
) -> List<Pile> {
  plan = settings.plan
  var rng = random.new(seed)
  var piles = List.filled_by(count, _ => new_pile(settings.temp_folder, edit rng))
  keys = settings.group_by().map(by => Keys { by, salt: field.new_salt(edit rng), piles: count })
  sorters = min(plan.cores, cores.count())
  blocks = min(sorters, 2)
  block_bytes = plan.pile_block(blocks)
  with Input = shelf.new<Source>(tasks.Notify.new()),
      Turns = shelf.new<Tally>(tasks.Notify.new()),
      Buffers = piles.map(_ => LockedBuffer { buffer: PileBuffer.new(blocks, block_bytes) }) {
    Input.put(0, source)
    Turns.put(0, Tally { rng, partial: Partial.new(plan.window) })
    if sorters == 1 {
      sort_chunks(ahead, piles, block_bytes, keys, settings)
    } else {
      cores.each(sorters, _ => sort_chunks(ahead, piles, block_bytes, keys, settings))
    }

    tally = shelf.wait_for(Turns, shelf.wait_for(Input, 0).chunks)
    for at, edit pile in piles {
      Buffers.flush(at, pile.file)
      pile.size = tally.sizes[at]
      pile.records = tally.records[at]
    }
  }

  if keys is some(chooser) and aside is some(group) {
    at = chooser.pile_of_key(:held(group.key), field.Place { start: 0, end: group.key.size })
    piles[at].aside = aside
  }

  piles.retain(pile => pile.records > 0)
  piles
}

fn new_pile(temp_folder: Path, edit rng: random.Rng) -> Pile {
  Pile { file: temp.create(temp_folder), size: 0, records: 0, seed: rng.next() }
}

// One core's work, until the input ends.
fn sort_chunks(ahead: [u8], piles: [Pile], block_bytes: Size, keys: Keys?, settings: Settings) {
  (plan, count) = (settings.plan, PileCount(piles.size))
  var (input, sorter, head, spare) = new_buffers(plan, settings.format, count, block_bytes)
  var writer = PileWriter { piles, spare }
  loop {
    var source = shelf.wait_for(Input, 0)
    chunk = source.next(ahead, edit input)
    Input.put(0, source)
    size = chunk.bytes.finish(edit input)

    pieces = Pieces.of(input[..size], settings.format, chunk.quoting)
    sorter.find_records(pieces.whole)
    keyless = if keys is some(chooser) { sorter.choose_by_key(pieces.whole, chooser) } else { none }

    var tally = shelf.wait_for(Turns, chunk.number), head_place: (Int, Size)? = none
    if pieces.carry(edit tally.partial, edit head, settings.temp_folder) {
      head_place = tally.place(head, count, keys)
    }

    if keys is none { sorter.choose_at_random(pieces.whole, edit tally.rng) }
    if keyless is some(at) and keys is some(chooser) {
      fail MissingField { line: tally.lines + at + 1, field: chooser.by.number }
    }

    offsets = tally.sizes
    tally.add(sorter, pieces.whole)
    Turns.put(chunk.number + 1, tally)

    sorter.sort(pieces.whole)
    if head_place is some((pile, offset)) { writer.put_record(pile, offset, head.record()) }
    sorter.put_runs(pieces.whole, offsets, edit writer)
    if size == 0 { return }
  }
}

// All that one core keeps while it scatters: a chunk, its sorter, a record and a spare block.
fn new_buffers(
  plan: Plan,
  format: Format,
  piles: PileCount,
  block_bytes: Size,
) -> (List<u8>, Sorter, Partial, List<u8>) {
  spec size = result.0.size + result.1.space() + result.2.window + result.3.size

  // They leave a window for the record that passes from turn to turn.
  claim if piles <= plan.max_piles and block_bytes <= plan.window {
    size + plan.window <= plan.scatter_cost()
  }

  (
    List.filled(plan.chunk, u8(0)),
    Sorter.new(plan.chunk, format, piles),
    Partial.new(plan.window),
    List.filled(block_bytes, u8(0)),
  )
}

// Counts one record, and returns its pile and its offset there.
fn Tally.place(edit self, whole: Partial, count: PileCount, keys: Keys?) -> (Int, Size) {
  @lines += 1
  pile = if keys is some(chooser) {
    Int(chooser.pile_of(whole.record())
      else fail MissingField { line: @lines, field: chooser.by.number })
  } else {
    @rng.below(count)
  }

  @records[pile] += 1
  @sizes[pile] += whole.size
  (pile, @sizes[pile] - whole.size)
}

// Counts a chunk's runs, so that the next chunk's go just after them.
fn Tally.add(edit self, sorter: Sorter, _bytes: [u8]) {
  spec pile_of = sorter.pile_of[..sorter.count]
  proved require sorter.has_assigned(_bytes, sorter.count)
  claim every pile in 0..sorter.piles {
    @sizes[pile] == (old @sizes)[pile] + run_of(_bytes, sorter.format, pile_of, pile).size
      and @records[pile] == (old @records)[pile] + pile_of.count(each => each == pile)
  }

  proof sizes_of_runs(_bytes, sorter.format, pile_of, sorter.totals, sorter.piles)
  @lines += sorter.count
  for pile in 0..sorter.piles {
    @sizes[pile] += sorter.size_of(pile)
    @records[pile] += Int(sorter.totals[pile] >> 32)
  }
}

// One core's way to add to the piles.
data PileWriter { piles: [Pile], spare: List<u8> }

// Puts as many of the bytes as it can without waiting, and returns how many.
fn PileWriter.put(edit self, pile: Int, offset: Size, bytes: [u8]) -> Size {
  claim before Buffers.put(to, at, piece, _) { to == pile and is_rest(piece, bytes, at - offset) }

  var taken: Size = 0
  while taken < bytes.size {
    outcome = Buffers.put(pile, offset + taken, bytes[taken..], edit @spare)
    if outcome is :too_early { break }
    taken += outcome.finish(@piles[pile].file, offset + taken, bytes[taken..], @spare)
  }

  taken
}

// This waits only for earlier chunks, whose cores never wait for a later one.
fn PileWriter.put_all(edit self, pile: Int, offset: Size, bytes: [u8]) {
  var taken: Size = 0
  is_done = buffer_moved.wait_until(forever, () => {
    taken += @put(pile, offset + taken, bytes[taken..])
    taken == bytes.size
  })

  if not is_done { fail shelf.Stopped {} }
}

fn PileWriter.put_record(edit self, pile: Int, offset: Size, record: Record) {
  var at = offset
  record.each_piece(piece => {
    @put_all(pile, at, piece)
    at += piece.size
  })
}

// Sorts a chunk's whole records into a *run* for each pile. Its arrays have room for a chunk of
// empty records, but take memory only as far as they're used.
type Sorter {
  format: Format,
  piles: PileCount,
  count: Size = 0,
  starts: List<u8>,  // A word for where each record starts, and one for where the last ends.
  pile_of: List<u8>,
  totals: [u64; 256] = [0; 256],  // Each run's records in the high half, and its bytes in the low.
  runs: List<u8>,                 // Each is followed by a spare block.
}

fn Sorter.new(chunk: Size, format: Format, piles: PileCount) -> Sorter {
  Sorter {
    format,
    piles,
    starts: List.filled(word_size * (chunk + 1), u8(0)),
    pile_of: List.filled(chunk, u8(0)),
    runs: List.filled(chunk + piles * block_size, u8(0)),
  }
}

spec fn Sorter.space(self) -> Int { @starts.size + @pile_of.size + @runs.size }

// The records that have this pile in `pile_of`, in their old order.
spec fn run_of(bytes: [u8], format: Format, pile_of: [u8], pile: Int) -> [u8] {
  last = pile_of.last() else return []
  run_of(bytes, format, pile_of[..pile_of.size - 1], pile)
    + if last == pile { lines.nth_record(bytes, pile_of.size - 1, format) } else { [] }
}

// It has found the records in `bytes`, and has given piles to the first `assigned`.
spec fn Sorter.has_assigned(self, bytes: [u8], assigned: Int) -> Bool {
  bytes.size < 1 << 32
    and lists_bounds(words(@starts), @count, @format.blanked(bytes))
    and 0 <= assigned <= min(@count, @pile_of.size)
    and (every at in 0..assigned { @pile_of[at] < @piles })
    and every pile in 0..@piles {
      @totals[pile] == total_of(bytes, @format, @pile_of[..assigned], pile)
    }
}

// Each pile's run is in `runs`, and has all of that pile's records.
spec fn Sorter.has_sorted(self, bytes: [u8]) -> Bool {
  @has_assigned(bytes, @count) and every pile in 0..@piles {
    run = run_of(bytes, @format, @pile_of[..@count], pile)
    run.is_empty() or appears_at(@runs, run, run_start(@totals, pile))
  }
}

fn Sorter.size_of(self, pile: Int) -> Size { u32.wrap(@totals[pile]) }

fn Sorter.find_records(edit self, bytes: [u8]) {
  claim @has_assigned(bytes, 0) and (@format, @piles) == (old @format, old @piles)
  claim never allocates

  word_arrays.set_word(edit @starts, 0, 0)
  var quoting = Quoting.ready
  @count = lines.find_ends(bytes, 0, @format, edit quoting, edit @starts, 0)
  @totals[..@piles].fill(0)
}

inline fn Sorter.assign(edit self, _bytes: [u8], at: Size, pile: u8) {
  proved require @has_assigned(_bytes, at) and at < @count and pile < @piles
  claim @has_assigned(_bytes, at + 1) and @pile_of == (old @pile_of).with_item_at(at, pile)
  claim (@format, @piles) == (old @format, old @piles) and @count == old @count

  @pile_of[at] = pile
  @totals[pile] += (1 << 32) + u64(word_arrays.record(@starts, at).size())
}

fn Sorter.choose_at_random(edit self, bytes: [u8], edit rng: random.Rng) {
  proved require @has_assigned(bytes, 0)
  claim @has_assigned(bytes, @count) and (@format, @piles) == (old @format, old @piles)
  claim never allocates

  // A local one stays in registers.
  var local = rng
  for at in 0..@count { @assign(bytes, at, u8(local.below(@piles))) }

  rng = local
}

// Returns the position of the first record that lacks the field, if any does.
fn Sorter.choose_by_key(edit self, bytes: [u8], chooser: Keys) -> Size? {
  require chooser.piles == @piles
  proved require @has_assigned(bytes, 0)
  claim if succeeds and result is none { @has_assigned(bytes, @count) }
  claim (@format, @piles) == (old @format, old @piles)

  if chooser.choose_piles(bytes, @starts, edit @pile_of[..@count]) is some(at) { return at }
  for at in 0..@count {
    invariant every i in 0..@count { @pile_of[i] < @piles }

    @assign(bytes, at, @pile_of[at])
  }

  none
}

simd fn Sorter.sort(edit self, bytes: [u8]) {
  proved require @has_assigned(bytes, @count)
  claim @has_sorted(bytes) and (@format, @piles) == (old @format, old @piles)
  claim never allocates

  var next = [u32(0); 256]
  for pile in 1..@piles {
    invariant every earlier in 0..pile { next[earlier] == run_start(@totals, earlier) }

    next[pile] = next[pile - 1] + u32(@size_of(pile - 1) + block_size)
  }

  spec pile_of = @pile_of[..@count]
  spec totals = @totals
  spec piles = @piles
  spec format = @format
  proof sizes_of_runs(bytes, format, pile_of, totals, piles)
  edit runs = @runs[..]
  starts = @starts[..]
  for at, pile in @pile_of[..@count] {
    // Each run has its records so far. What's copied past its end stays within its spare block.
    invariant has_filled(runs, next, bytes, format, pile_of[..at], totals, piles)

    record = word_arrays.record(starts, at)
    (from, to, size) = (Size(record.start), Size(next[pile]), record.size())
    spec (before, next_before) = (runs, next)
    if size <= block_size and from + block_size <= bytes.size {
      // Copying too much is quicker, and the run's next record overwrites the excess.
      runs[to..to + block_size].copy_from(bytes[from..from + block_size])
    } else {
      runs[to..to + size].copy_from(record.of(bytes))
    }

    next[pile] = u32(to + size)
    proof fill_one(before, runs, next_before, next, bytes, format, pile_of, at, totals, piles)
  }
}

// Adds each run to its pile, at that pile's offset. Any that has to wait is left until last.
fn Sorter.put_runs(self, _bytes: [u8], offsets: ByPile, edit writer: PileWriter) {
  spec pile_of = @pile_of[..@count]
  proved require @has_sorted(_bytes)

  // A pile is only offered the rest of its own run, at the place where that belongs.
  claim before PileWriter.put(_, pile, offset, piece) {
    0 <= pile < @piles
      and is_rest(piece, run_of(_bytes, @format, pile_of, pile), offset - offsets[pile])
  }

  // It takes all of that, at once or after a wait.
  claim if succeeds {
    every pile in 0..@piles {
      has_put(pile, offsets[pile], run_of(_bytes, @format, pile_of, pile))
    }
  }

  proof sizes_of_runs(_bytes, @format, pile_of, @totals, @piles)
  var taken: ByPile = [0; 256], start: Size = 0
  for pile in 0..@piles {
    invariant start == run_start(@totals, pile)
    invariant every done in 0..pile {
      has_begun(done, offsets[done], run_of(_bytes, @format, pile_of, done), taken[done])
    }

    run = @runs[start..start + @size_of(pile)]
    start += run.size + block_size
    if not run.is_empty() { taken[pile] = writer.put(pile, offsets[pile], run) }
  }

  start = 0
  for pile in 0..@piles {
    invariant start == run_start(@totals, pile)

    rest = @runs[start + taken[pile]..start + @size_of(pile)]
    prove rest == run_of(_bytes, @format, pile_of, pile)[taken[pile]..]
    start += @size_of(pile) + block_size
    if not rest.is_empty() { writer.put_all(pile, offsets[pile] + taken[pile], rest) }
  }
}

spec fn is_rest(piece: [u8], run: [u8], from: Int) -> Bool {
  0 <= from <= run.size and piece == run[from..]
}

// The first `taken` bytes of the run were put without waiting.
spec fn has_begun(pile: Int, offset: Int, run: [u8], taken: Int) -> Bool {
  taken == 0
    or any PileWriter.put(_, to, at, piece) returned size {
      (to, at, size) == (pile, offset, taken) and piece == run
    }
}

spec fn has_put(pile: Int, offset: Int, run: [u8]) -> Bool {
  has_begun(pile, offset, run, run.size)
    or any PileWriter.put_all(_, to, at, rest) returned _ {
      to == pile and is_rest(rest, run, at - offset) and has_begun(pile, offset, run, at - offset)
    }
}
