// Finds the records among some bytes. A record is a line, with its newline. In CSV, it's a line of
// the blanked bytes, so those are what a spec that takes no format is given.
part proofs/lines

import masks
import ./quotes { Format, Quoting }
import ./word_arrays { set_word, word_size, words }

// How many bytes are tested or copied at once.
pub const block_size = 64

// Where a record or a key is among some bytes.
pub data Span { start: u32, end: u32 }

pub inline fn Span.of(self, bytes: [u8]) -> [u8] { bytes[@start..@end] }

pub inline fn Span.size(self) -> Size { @end - @start }

pub inline fn Span.bits(self) -> u64 { u64(@start) | (u64(@end) << 32) }

pub inline fn Span.from_bits(bits: u64) -> Span {
  Span { start: u32.wrap(bits), end: u32(bits >> 32) }
}

pub spec fn is_record(bytes: [u8], start: Int, end: Int) -> Bool {
  0 <= start < end <= bytes.size
    and bytes[end - 1] == '\n'
    and every at in start..end - 1 { bytes[at] != '\n' }
}

// The bytes from `start` through the next newline that's outside quotes.
pub spec fn record_at(bytes: [u8], start: Int, format: Format) -> [u8] {
  opaque
  rest = bytes[start.clamp(0, bytes.size)..]
  rest[..min(format.blanked(rest).find_or_end('\n') + 1, rest.size)]
}

// 0, and then where each whole record ends, which is where the next starts.
pub spec fn bounds(bytes: [u8]) -> [Int] {
  claim result.size >= 1 and result[0] == 0
  claim every bound in result { 0 <= bound <= bytes.size }
  claim every at in 1..result.size { result[at - 1] < result[at] }

  last = bytes.last() else return [0]
  bounds(bytes[..bytes.size - 1]) + if last == '\n' { [bytes.size] } else { [] }
}

pub spec fn starts_of(bytes: [u8]) -> [Int] { bounds(bytes)[..bounds(bytes).size - 1] }

pub proof fn bounds_stay(bytes: [u8], size: Int) {
  require 0 <= size <= bytes.size
  claim bounds(bytes[..size]).is_prefix_of(bounds(bytes))

  if size < bytes.size { bounds_stay(bytes[..bytes.size - 1], size) }
}

pub proof fn bounds_are_records(bytes: [u8]) {
  all = bounds(bytes)
  claim every at in 1..all.size { is_record(bytes, all[at - 1], all[at]) }
  claim every at in all[all.size - 1]..bytes.size { bytes[at] != '\n' }
  claim every later in 0..all.size {
    every earlier in 0..later { all[earlier] < all[later] }
  }

  if bytes.size > 0 { bounds_are_records(bytes[..bytes.size - 1]) }
}

pub proof fn record_is_at_its_start(bytes: [u8], start: Int, end: Int, format: Format) {
  require is_record(format.blanked(bytes), start, end)
  require start == 0 or format.blanked(bytes)[start - 1] == '\n'
  claim record_at(bytes, start, format) == bytes[start..end]

  quotes.starts_afresh(format, :ready, bytes, start)
}

pub spec fn nth_record(bytes: [u8], number: Int, format: Format) -> [u8] {
  all = bounds(format.blanked(bytes))
  if 0 <= number < all.size - 1 { bytes[all[number]..all[number + 1]] } else { [] }
}

// The records that start at these places, one after another.
pub spec fn joined(bytes: [u8], starts: [Int], format: Format) -> [u8] {
  last = starts.last() else return []
  joined(bytes, starts[..starts.size - 1], format) + record_at(bytes, last, format)
}

// A newline comes at `start` or after it.
pub spec fn starts_whole(bytes: [u8], start: Int, format: Format) -> Bool {
  record = record_at(bytes, start, format)
  is_record(format.blanked(bytes), start, start + record.size)
    and record == bytes[start..start + record.size]
    and format.blanked(bytes[start..]).find_or_end('\n') + 1 == record.size
}

pub proof fn starts_are_whole(bytes: [u8], order: [Int], format: Format) {
  require is_permutation(order, starts_of(format.blanked(bytes)))
  claim every start in order { starts_whole(bytes, start, format) }

  all = bounds(format.blanked(bytes))
  bounds_are_records(format.blanked(bytes))
  prove every at in 1..all.size { starts_whole(bytes, all[at - 1], format) } by {
    quotes.starts_afresh(format, :ready, bytes, all[at - 1])
  }
}

// Joining plain records in any order gives the same lines.
pub proof fn same_lines(bytes: [u8], order: [Int], format: Format) {
  require format is :lines(_)
  require is_permutation(order, starts_of(bytes)), bounds(bytes).last() == bytes.size
  claim is_permutation(joined(bytes, order, format).parts('\n'), bytes.parts('\n'))

  starts = starts_of(bytes)
  joined_in_order(bytes, starts.size, format)
  lines_of_joined(bytes, order, [], format)
  lines_of_joined(bytes, starts, [], format)
  permutation_map(order, starts, start => line_at(bytes, start, format))
}

// What a reader finds, going from the first byte to the last.
pub spec fn records_of(bytes: [u8], format: Format) -> List<List<u8>> {
  decreases bytes.size

  size = min(format.blanked(bytes).find_or_end('\n') + 1, bytes.size)
  if size == 0 { [] } else { [bytes[..size]] + records_of(bytes[size..], format) }
}

// In any format, the joined records read back as the same ones. No quote runs on into the next.
pub proof fn same_records(bytes: [u8], order: [Int], format: Format) {
  blanked = format.blanked(bytes)

  require is_permutation(order, starts_of(blanked)), bounds(blanked).last() == bytes.size

  claim is_permutation(records_of(joined(bytes, order, format), format), records_of(bytes, format))
  claim joined(bytes, order, format).size == bytes.size

  starts = starts_of(blanked)
  joined_in_order(bytes, starts.size, format)
  prove joined(bytes, starts, format) == bytes
  starts_are_whole(bytes, order, format)
  records_of_joined(bytes, order, [], format)
  records_of_joined(bytes, starts, [], format)
  permutation_map(order, starts, start => record_at(bytes, start, format))
  size_of_joined(bytes, order, format)
  size_of_joined(bytes, starts, format)
}

// Adds the end of each record that ends after `from` to an array of starts, which has the `known`
// records before those. Returns how many it then has. Later words may be overwritten.
pub simd fn find_ends(
  bytes: [u8],
  from: Size,
  format: Format,
  edit quoting: Quoting,
  edit starts: [u8],
  known: Size,
) -> Size {
  spec blanked = format.blanked(bytes)
  require bytes.size + block_size < 1 << 32
  proved require from <= bytes.size, lists_bounds(words(starts), known, blanked[..from])
  proved require quoting == format.after(:ready, bytes[..from])
  claim lists_bounds(words(starts), result, blanked) and quoting == format.after(:ready, bytes)
  claim never allocates

  var count = known
  for block in from..bytes.size by block_size {
    invariant quoting == format.after(:ready, bytes[..min(block, bytes.size)])

    var newlines = format.matches_at(bytes, block, '\n', edit quoting)
    spec var done = block
    if word_size * (count + 3) <= starts.size {
      // Few blocks have more than two, and it's quicker to write two than to ask.
      second = masks.clear_first_set_bit(newlines)
      proof next_newline(newlines, blanked, block, done)
      spec done = past_first(newlines, block, done)
      proof next_newline(second, blanked, block, done)
      spec done = past_first(second, block, done)
      set_word(edit starts, count + 1, u32(block + masks.first_set_bit(newlines) + 1))
      set_word(edit starts, count + 2, u32(block + masks.first_set_bit(second) + 1))
      count += Int(newlines != 0) + Int(second != 0)
      newlines = masks.clear_first_set_bit(second)
    }

    while newlines != 0 {
      // The array has the records up to `done`, and the mask has the newlines after that.
      invariant marks_newlines(newlines, blanked, block, done)
      invariant lists_bounds(words(starts), count, blanked[..done])

      proof next_newline(newlines, blanked, block, done)
      spec done = past_first(newlines, block, done)
      count += 1
      set_word(edit starts, count, u32(block + masks.first_set_bit(newlines) + 1))
      newlines = masks.clear_first_set_bit(newlines)
    }

    proof next_newline(0, blanked, block, done)
  }

  count
}

// The array begins with the bounds of all `count` whole records.
pub spec fn lists_bounds(array: [Int], count: Int, bytes: [u8]) -> Bool {
  0 <= count < array.size and array[..count + 1] == bounds(bytes)
}

// The mask has a bit for each newline in the block at `block`, leaving out those before `from`.
pub spec fn marks_newlines(mask: u64, bytes: [u8], block: Int, from: Int) -> Bool {
  block >= 0 and every k in 0..64 {
    has_bit(mask, k) == (from <= block + k < bytes.size and bytes[block + k] == '\n')
  }
}

// Copies the block at `from`, or as much as there is of it, and returns a bit for each newline.
pub inline fn copy_block(bytes: [u8], from: Size, edit into: [u8]) -> u64 {
  require into.size == block_size
  claim marks_newlines(result, bytes, from, from)
  claim every at in 0..min(block_size, bytes.size - from) { into[at] == bytes[from + at] }

  if from + block_size <= bytes.size {
    into.copy_from(bytes[from..from + block_size])
  } else {
    into[..bytes.size - from].copy_from(bytes[from..])
  }

  quotes.matches_at(bytes, from, '\n')
}

// Where the first newline outside quotes is, or else the end of the bytes.
pub inline fn find_end(bytes: [u8], format: Format, first: Quoting = :ready) -> Size {
  claim result == format.blanked_from(first, bytes).find_or_end('\n')

  if format is :lines(_) { return bytes.find_or_end('\n') }

  var quoting = first
  for block in 0..bytes.size by block_size {
    invariant quoting == format.after(first, bytes[..min(block, bytes.size)])
    invariant every at in 0..min(block, bytes.size) {
      format.blanked_from(first, bytes)[at] != '\n'
    }

    newlines = format.matches_at(bytes, block, '\n', edit quoting)
    if newlines != 0 { return block + masks.first_set_bit(newlines) }
  }

  bytes.size
}

// How many of the bytes are whole records.
pub simd fn whole_size(bytes: [u8], format: Format) -> Size {
  claim result == (format.blanked(bytes).find_last('\n') else -1) + 1

  if format is :lines(_) { return (bytes.find_last('\n') else -1) + 1 }

  var size: Size = 0, quoting = Quoting.ready
  for block in 0..bytes.size by block_size {
    invariant quoting == format.after(:ready, bytes[..min(block, bytes.size)])
    invariant size <= bytes.size and (size == 0 or format.blanked(bytes)[size - 1] == '\n')

    newlines = format.matches_at(bytes, block, '\n', edit quoting)
    proof last_bit(newlines)
    if newlines != 0 { size = block + block_size - newlines.leading_zeros() }
  }

  size
}

// Calls `f` with the start and the end of each whole record, and returns where the last one ends.
// It tests 64 bytes at a time, since records are often too short for a search each to pay.
pub simd fn each_span<E>(bytes: [u8], format: Format, f: fn(Size, Size) fails E) -> Size {
  var start: Size = 0, quoting = Quoting.ready
  for block in 0..bytes.size by 64 {
    var newlines = format.matches_at(bytes, block, '\n', edit quoting)
    while newlines != 0 {
      end = block + masks.first_set_bit(newlines) + 1
      f(start, end)
      start = end
      newlines = masks.clear_first_set_bit(newlines)
    }
  }

  start
}

// How many records end among these bytes.
pub simd fn count(bytes: [u8], format: Format, edit quoting: Quoting) -> Size {
  spec blanked = format.blanked_from(old quoting, bytes)
  claim result == blanked.count(byte => byte == '\n')
  claim quoting == format.after(old quoting, bytes)

  if format is :lines(_) { return bytes.count(byte => byte == '\n') }

  var found: Size = 0
  for block in 0..bytes.size by block_size {
    invariant quoting == format.after(old quoting, bytes[..min(block, bytes.size)])
    invariant found == blanked[..min(block, bytes.size)].count(byte => byte == '\n')

    newlines = format.matches_at(bytes, block, '\n', edit quoting)
    proof counts_newlines(newlines, blanked, block, 64)
    found += newlines.count_ones()
  }

  found
}

pub spec fn whole_records(bytes: [u8], format: Format) -> Int {
  format.blanked(bytes).count(byte => byte == '\n')
}

test "a newline is found at each place in a block, and an unfinished record is left" {
  for length in 0..200 {
    var found = List<(Size, Size)>()
    end = each_span(
      "{"x".repeat(length)}\n\n{"y".repeat(70)}\nz",
      :lines(','),
      (from, to) => found.push((from, to)),
    )
    expect found == [(0, length + 1), (length + 1, length + 2), (length + 2, length + 73)]
    expect end == length + 73
  }
}
