// Why a pile's buffer loses no byte. The file's blocks take turns at the buffer's, and those that
// share one are in the same *lane*.
part of pile

spec fn lane_of(at: Int, size: Int, lanes: Int) -> Int {
  claim 0 <= result < max(lanes, 1)

  if lanes == 2 and size > 0 and at >= 0 { at / size % 2 } else { 0 }
}

spec fn Block.is_in_lane(self, lane: Int, lanes: Int, size: Int) -> Bool {
  size > 0 and @offset % size == 0 and lane_of(@offset, size, lanes) == lane
}

spec fn Block.holds(self, size: Int, contents: [u8], given: [Bool]) -> Bool {
  @bytes.size == size
    and @filled < size
    and @filled == count_given(given, @offset, @offset + size)
    and every at in @offset..min(@offset + size, given.size) {
      not given[at] or contents.get(at) == @bytes[at - @offset]
    }
}

spec fn count_given(given: [Bool], from: Int, to: Int) -> Int {
  decreases to - from

  if to <= from {
    0
  } else {
    count_given(given, from, to - 1) + Int(given.get(to - 1) == true)
  }
}

proof fn count_limits(given: [Bool], from: Int, to: Int) {
  require from <= to
  decreases to - from

  count = count_given(given, from, to)
  claim 0 <= count <= to - from
  claim (count == 0) == every at in from..to { given.get(at) != true }
  claim (count == to - from) == every at in from..to { given.get(at) == true }

  if from < to { count_limits(given, from, to - 1) }
}

proof fn count_of_all(given: [Bool], from: Int, to: Int) {
  require 0 <= from <= to, every is_given in given { is_given }
  decreases to - from
  claim count_given(given, from, to) == (given.size - from).clamp(0, to - from)

  if from < to { count_of_all(given, from, to - 1) }
}

proof fn count_more(given: [Bool], at: Int, size: Int, from: Int, to: Int) {
  require 0 <= at, 0 <= size, at + size <= given.size, from <= to
  require every i in at..at + size { not given[i] }
  decreases to - from
  claim count_given(with_given(given, at, size), from, to)
    == count_given(given, from, to) + max(min(at + size, to) - max(at, from), 0)

  if from < to { count_more(given, at, size, from, to - 1) }
}

// The bytes of a block's lane come a block at a time, a lap apart.
proof fn lane_laps(offset: Int, size: Int, lanes: Int) {
  require size > 0, offset >= 0, offset % size == 0, 1 <= lanes <= 2

  lane = lane_of(offset, size, lanes)
  next = offset + lanes * size
  claim next % size == 0 and lane_of(next, size, lanes) == lane
  claim every at in offset..next + size {
    (lane_of(at, size, lanes) == lane) == (at < offset + size or at >= next)
  }
}

// What `put` does to the block that a piece belongs in.
spec fn is_put(
  before: Block,
  after: Block,
  lap: Int,
  at: Int,
  piece: [u8],
  spare: [u8],
  outcome: Put,
) -> Bool {
  size = before.bytes.size
  start = at - before.offset
  taken = min(piece.size, size - start)
  if start >= size { return outcome is :too_early and after == before }
  if start < 0 or outcome.taken() != taken or after.bytes.size != size { return false }
  merged = before.bytes[..start] + piece[..taken] + before.bytes[start + taken..]
  match outcome {
    :too_early => false
    :held(_) => {
      after.bytes == merged
        and after.offset == before.offset
        and after.filled == before.filled + taken
        and after.filled < size
    }
    :passed(_) =>
      taken == size and after.offset == before.offset + lap and after.filled == before.filled
    :filled(_, offset) => {
      before.filled + taken >= size
        and offset == before.offset
        and spare == merged
        and after.offset == before.offset + lap
        and after.filled == 0
    }
  }
}

proof fn put_holds(
  before: PileBuffer,
  after: PileBuffer,
  size: Int,
  contents: [u8],
  given: [Bool],
  at: Int,
  piece: [u8],
  spare: [u8],
  outcome: Put,
) {
  require before.holds(size, contents, given), is_new(piece, at, contents, given)

  lanes = before.blocks.size
  lane = lane_of(at, size, lanes)

  require after.blocks.size == lanes
  require every other in 0..lanes { other == lane or after.blocks[other] == before.blocks[other] }
  require is_put(before.blocks[lane], after.blocks[lane], lanes * size, at, piece, spare, outcome)

  now_given = with_given(given, at, outcome.taken())
  (offset, written) = (outcome.write(at, piece, spare).0, outcome.write(at, piece, spare).1)
  claim after.holds(size, contents, now_given)
  claim appears_at(contents, written, offset)
  claim outcome.taken() > 0 or any i in 0..at { not given[i] }
  claim every i in 0..contents.size {
    after.has_written(i, size)
      == (before.has_written(i, size) or offset <= i < offset + written.size)
  }

  (block, now) = (before.blocks[lane], after.blocks[lane])
  if outcome is :too_early {
    count_limits(given, block.offset, block.offset + size)
    return
  }

  (start, end, taken) = (block.offset, block.offset + size, outcome.taken())
  lane_laps(start, size, lanes)
  count_more(given, at, taken, start, end)
  count_limits(given, start, end)
  count_limits(now_given, start, end)
  if outcome is :held(_) {
    prove now.holds(size, contents, now_given)
  } else {
    prove every i in start..end { now_given.get(i) == true }
    prove now_given.get(end - 1) == true
    prove offset == start and written.size == size
    prove every i in start..end { contents[i] == written[i - start] }
    prove every i in now.offset..now.offset + size { now_given.get(i) != true }
    count_limits(now_given, now.offset, now.offset + size)
    prove now.holds(size, contents, now_given)
  }

  if lanes == 2 {
    other = before.blocks[1 - lane]
    lane_laps(other.offset, size, lanes)
  }
}
