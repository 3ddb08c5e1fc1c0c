part of lines

proof fn no_bounds_between(bytes: [u8], from: Int, to: Int) {
  require 0 <= from <= to <= bytes.size, every at in from..to { bytes[at] != '\n' }
  decreases to - from
  claim bounds(bytes[..to]) == bounds(bytes[..from])

  if from < to { no_bounds_between(bytes, from, to - 1) }
}

// Where a search that had got to `done` is, once it has passed the mask's first newline.
spec fn past_first(mask: u64, block: Int, done: Int) -> Int {
  if mask == 0 { done } else { block + masks.first_set_bit(mask) + 1 }
}

proof fn next_newline(mask: u64, bytes: [u8], block: Int, done: Int) {
  require marks_newlines(mask, bytes, block, done), block <= done <= min(block + 64, bytes.size)

  next = past_first(mask, block, done)
  block_end = min(block + 64, bytes.size)
  claim done <= next <= block_end
  claim marks_newlines(masks.clear_first_set_bit(mask), bytes, block, next)
  claim if mask != 0 { bounds(bytes[..next]) == bounds(bytes[..done]) + [next] }
  claim if mask == 0 { bounds(bytes[..block_end]) == bounds(bytes[..done]) }

  stop = if mask == 0 { block_end } else { next - 1 }
  no_bounds_between(bytes, done, stop)
}

proof fn joined_in_order(bytes: [u8], count: Int, format: Format) {
  all = bounds(format.blanked(bytes))

  require 0 <= count < all.size
  decreases count

  claim joined(bytes, all[..count], format) == bytes[..all[count]]

  if count > 0 {
    joined_in_order(bytes, count - 1, format)
    bounds_are_records(format.blanked(bytes))
    record_is_at_its_start(bytes, all[count - 1], all[count], format)
  }
}

proof fn size_of_joined(bytes: [u8], starts: [Int], format: Format) {
  claim joined(bytes, starts, format).size
    == starts.sum(start => record_at(bytes, start, format).size)
}

proof fn records_of_joined(bytes: [u8], starts: [Int], rest: [u8], format: Format) {
  require every start in starts { starts_whole(bytes, start, format) }
  claim records_of(joined(bytes, starts, format) + rest, format)
    == starts.map(start => record_at(bytes, start, format)) + records_of(rest, format)

  if starts.last() is some(last) {
    record = record_at(bytes, last, format)
    records_of_joined(bytes, starts[..starts.size - 1], record + rest, format)
    first_record(bytes[last..], record, rest, format)
  }
}

// A record ends in the same place, whatever follows it.
proof fn first_record(bytes: [u8], record: [u8], rest: [u8], format: Format) {
  require record.is_prefix_of(bytes), format.blanked(bytes).find_or_end('\n') + 1 == record.size
  claim records_of(record + rest, format) == [record] + records_of(rest, format)

  quotes.divides(format, :ready, bytes, record.size)
  quotes.divides(format, :ready, record + rest, record.size)
  prove format.blanked(record + rest).find_or_end('\n') + 1 == record.size
}

spec fn line_at(bytes: [u8], start: Int, format: Format) -> [u8] {
  record_at(bytes, start, format)[..max(record_at(bytes, start, format).size - 1, 0)]
}

proof fn lines_of_joined(bytes: [u8], starts: [Int], rest: [u8], format: Format) {
  require format is :lines(_)
  require every start in starts { starts_whole(bytes, start, format) }
  claim (joined(bytes, starts, format) + rest).parts('\n')
    == starts.map(start => line_at(bytes, start, format)) + rest.parts('\n')

  if starts.last() is some(last) {
    record = record_at(bytes, last, format)
    lines_of_joined(bytes, starts[..starts.size - 1], record + rest, format)
  }
}

proof fn last_bit(mask: u64) {
  last = 63 - mask.leading_zeros()
  claim mask == 0 or has_bit(mask, last)
  claim every k in 0..64 { k <= last or not has_bit(mask, k) }
}

proof fn counts_newlines(mask: u64, bytes: [u8], block: Int, size: Int) {
  require quotes.marks(mask, bytes, block, '\n'), block <= bytes.size, 0 <= size <= 64
  decreases size
  claim bytes[..min(block + size, bytes.size)].count(byte => byte == '\n')
    == bytes[..block].count(byte => byte == '\n') + count_ones(mask, size)

  if size > 0 { counts_newlines(mask, bytes, block, size - 1) }
}
