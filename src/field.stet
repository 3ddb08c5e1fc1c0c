// The field that says which group a record is in. Its value is the record's key.
part proofs/field

import io
import masks
import random
import siphash
import ./lines { Span }
import ./quotes { Format, Quoting }
import ./record { Record }
import ./value { Value, value_of }

pub type FieldNumber = Int where it >= 1, "must be 1 or more"

pub data Field { number: FieldNumber, format: Format }

inline fn Field.separator(self) -> u8 { @format.separator() }

// Calls `f` with this field. A hot loop in there is compiled once for each format, so plain lines
// pay nothing for CSV.
pub inline fn Field.specialize<R, E>(self, f: fn(Field) -> R fails E) -> R {
  match @format {
    :lines(separator) => f(Field { ..self, format: :lines(separator) })
    :csv(separator) => f(Field { ..self, format: :csv(separator) })
  }
}

// A record has too few fields. `line` counts from 1.
pub data MissingField { line: Int, field: FieldNumber }

pub MissingField is Shown {
  fn text(self) -> LogLine { "line {@line} has no field {@field} (see --separator)" }
}

// Where a field is in its record, with any quotes.
pub data Place { start: Size, end: Size } where start <= end

// A stored key is read this much at a time. The order depends on it, through `hash`.
const key_block_size = 64 * 1024

// A record's key, which is none if it has too few fields.
pub spec fn Field.key_in(self, record: [u8]) -> [u8]? {
  if @field_in(record) is some(field) { value_of(field, @format) } else { none }
}

pub spec fn Field.field_in(self, record: [u8]) -> [u8]? {
  opaque
  line = without_ending(record)
  blanked = @format.blanked(line)
  start = @start_in(blanked, @number)
  if start > line.size { none } else { line[start..@end_in(blanked, start)] }
}

// In a plain line, that's the field that splitting it would give.
pub proof fn keys_are_fields(by: Field, record: [u8]) {
  require by.format is :lines(_)
  claim by.key_in(record) == without_ending(record).parts(by.separator()).get(by.number - 1)

  later_parts(by, without_ending(record), by.number)
}

spec fn without_ending(record: [u8]) -> [u8] {
  has_cr = record.size >= 2 and record[record.size - 2] == '\r'
  record[..max(record.size - 1 - Int(has_cr), 0)]
}

// Where the field with this number starts, which is past the line's end if there's none.
spec fn Field.start_in(self, line: [u8], number: Int) -> Int {
  claim result >= 0

  if number <= 1 { 0 } else { @end_in(line, @start_in(line, number - 1)) + 1 }
}

spec fn Field.end_in(self, line: [u8], start: Int) -> Int {
  claim result >= start

  if 0 <= start <= line.size { start + line[start..].find_or_end(@separator()) } else { start }
}

// Returns none if the record has too few fields.
pub inline fn Field.find(self, record: [u8]) -> Place? {
  claim (result is none) == (@field_in(record) is none)
  claim if result is some(key) {
    key.end <= record.size and @field_in(record) == record[key.start..key.end]
  }

  end = line_end(record.size, at => record[at])
  if @format is :csv(_) { return @find_outside_quotes(record[..end]) }

  spec line = without_ending(record)

  var start: Size = 0
  for _field in 1..@number {
    invariant start == @start_in(line, _field) and start <= end

    separator = start + record[start..end].find_or_end(@separator())
    proof starts_rise(self, line, _field + 1, @number)
    if separator == end { return none }
    start = separator + 1
  }

  Place { start, end: start + record[start..end].find_or_end(@separator()) }
}

simd fn Field.find_outside_quotes(self, line: [u8]) -> Place? {
  spec blanked = @format.blanked(line)
  spec wanted = @start_in(blanked, @number)
  proved require @format is :csv(_)
  claim (result is none) == (wanted > line.size)
  claim if result is some(key) { key.start == wanted and key.end == @end_in(blanked, wanted) }

  var number = 1, start: Size = 0, quoting = Quoting.ready
  for block in 0..line.size by lines.block_size {
    invariant quoting == @format.after(:ready, line[..min(block, line.size)])
    invariant @is_in_field(blanked, number, start, min(block, line.size))

    var ends = @format.matches_at(line, block, @separator(), edit quoting)
    while ends != 0 {
      invariant @is_in_field(blanked, number, start, max(block, start))
      invariant start <= block + 64 and @marks_separators(ends, blanked, block, start)

      end = block + masks.first_set_bit(ends)
      proof next_separator(ends, self, blanked, block, number, start)
      if number == @number { return Place { start, end } }
      (number, start) = (number + 1, end + 1)
      ends = masks.clear_first_set_bit(ends)
    }
  }

  proof if number < @number { starts_rise(self, blanked, number + 1, @number) }
  if number == @number { Place { start, end: line.size } } else { none }
}

// The CR of a CR LF isn't part of the last field, or that would differ from the same field in a
// longer record, or in a last record that had no line ending.
inline fn line_end<E>(size: Size, byte_at: fn(Size) -> u8 fails E) -> Size {
  require size >= 1

  if size >= 2 and byte_at(size - 2) == '\r' { size - 2 } else { size - 1 }
}

// Does what `find` does, for one of many records. It tests a block at once, even past the record's
// end, and most keys end within that.
pub inline fn Field.find_among(self, bytes: [u8], record: Span) -> Span? {
  require record.end <= bytes.size
  claim record.start <= record.end
  claim (result is none) == (@field_in(bytes[record.start..record.end]) is none)
  claim if result is some(key) {
    key.start <= key.end <= record.end
      and @field_in(bytes[record.start..record.end]) == bytes[key.start..key.end]
  }

  start = Size(record.start)
  size = record.size()
  spec line = @format.blanked(without_ending(bytes[record.start..record.end]))
  if start + lines.block_size <= bytes.size and size >= 2 and @number <= lines.block_size {
    block = bytes[start..start + lines.block_size]
    var quoting = Quoting.ready, key_start = 0
    var ends = @format.matches_at(block, 0, @separator(), edit quoting)
    proof same_start(@format, block, without_ending(bytes[record.start..record.end]))
    last = size - 1 - Int(bytes[start + size - 2] == '\r')
    if last < lines.block_size { ends = (ends & ((u64(1) << last) - 1)) | (u64(1) << last) }
    for _field in 1..@number {
      // The mask has the ends of this field and the later ones, unless they're past the block.
      invariant ends == 0 or marks_ends(ends, self, line, key_start)
      invariant ends == 0 or key_start == @start_in(line, _field)

      proof if ends != 0 { next_end(ends, self, line, key_start) }
      key_start = masks.first_set_bit(ends) + 1
      ends = masks.clear_first_set_bit(ends)
    }

    if ends != 0 {
      proof next_end(ends, self, line, key_start)
      return Span { start: u32(start + key_start), end: u32(start + masks.first_set_bit(ends)) }
    }
  }

  @find_far(bytes, record)
}

fn Field.find_far(self, bytes: [u8], record: Span) -> Span? {
  key = try @find(record.of(bytes))
  Span { start: record.start + u32(key.start), end: record.start + u32(key.end) }
}

// Where a field's text is, which leaves out any outer quotes.
pub inline fn Field.text_among(self, bytes: [u8], field: Span) -> Span {
  if not (@format is :csv(_) and Value.of(field.of(bytes), @format).is_quoted) { return field }
  Span { start: field.start + 1, end: field.end - 1 }
}

// For each size up to 16, the bits of two words that so many bytes fill.
const key_masks: List<(u64, u64)> = List.filled_by(17, size => {
  bytes = List.filled_by(16, at => if at < size { u8(255) } else { u8(0) })
  (bytes.load_le64(0), bytes.load_le64(8))
})

// Returns up to 16 bytes as two little-endian words, padded with zeros.
pub inline fn short_key(bytes: [u8], start: Size, size: Size) -> (u64, u64) {
  require size <= 16
  claim start + size <= bytes.size and result == as_words(bytes[start..start + size])

  if start + 16 > bytes.size { return padded(bytes[start..start + size]) }
  (low, high) = key_masks[size]
  proof masked_words(bytes[start..start + 16], size)
  (bytes.load_le64(start) & low, bytes.load_le64(start + 8) & high)
}

pub spec fn as_words(key: [u8]) -> (u64, u64) {
  opaque
  bytes = key + repeated_byte(0, 16)
  (bytes.load_le64(0), bytes.load_le64(8))
}

fn padded(key: [u8]) -> (u64, u64) {
  claim result == as_words(key)

  var bytes = [u8(0); 16]
  bytes[..key.size].copy_from(key)
  (bytes.load_le64(0), bytes.load_le64(8))
}

pub inline fn Field.find_in(self, record: Record) -> Place? {
  match record {
    :held(bytes) => @find(bytes)
    :stored(_, size) => @find_stored(record, size)
  }
}

// It reads each block once, however many fields that has.
fn Field.find_stored(self, record: Record, size: Size) -> Place? {
  end = line_end(size, at => record.read(at, at + 1)[0])
  var number = 1, start: Size = 0, quoting = Quoting.ready
  for at in 0..end by key_block_size {
    var block = record.read(at, min(at + key_block_size, end))
    @format.blank(edit block, edit quoting)
    var from: Size = 0
    while block[from..].find(@separator()) is some(skipped) {
      if number == @number { return Place { start, end: at + from + skipped } }
      from += skipped + 1
      (number, start) = (number + 1, at + from)
    }
  }

  if number == @number { Place { start, end } } else { none }
}

pub fn new_salt(edit rng: random.Rng) -> [u8; 16] {
  var salt = [u8(0); 16]
  salt.store_le64(0, rng.next())
  salt.store_le64(8, rng.next())
  salt
}

// Equal keys get equal hashes, whether they're held or stored, and however they're quoted. With a
// random `salt`, different keys get hashes that are as good as independent.
pub inline fn Field.hash(self, record: Record, key: Place, salt: [u8; 16]) -> u64 {
  if record is :held(bytes) and key.end - key.start <= key_block_size {
    held = Value.of(bytes[key.start..key.end], @format)
    if not held.is_escaped() { return siphash.siphash13(salt, 0, held.text) }
  }

  @hash_by_blocks(record, key, salt)
}

fn Field.hash_by_blocks(self, record: Record, key: Place, salt: [u8; 16]) -> u64 {
  var so_far: u64 = 0, unread = @open(record, key)
  loop {
    so_far = siphash.siphash13(salt, so_far, unread.next_block(record))
    if unread.start == unread.end { return so_far }
  }
}

pub fn Field.are_equal(
  self,
  first: Record,
  first_key: Place,
  second: Record,
  second_key: Place,
) -> Bool {
  is_same_size = first_key.end - first_key.start == second_key.end - second_key.start
  if not is_same_size and @format is :lines(_) { return false }
  if first is :held(a) and second is :held(b) {
    return value.are_equal(
      a[first_key.start..first_key.end],
      b[second_key.start..second_key.end],
      @format,
    )
  }

  var one = @open(first, first_key), other = @open(second, second_key)
  while one.start < one.end or other.start < other.end {
    if one.next_block(first) != other.next_block(second) { return false }
  }

  true
}

// What a `Value` is, for a record that may be stored.
data Unread { start: Size, end: Size, is_quoted: Bool }

fn Field.open(self, record: Record, key: Place) -> Unread {
  is_quoted = @format is :csv(_)
    and key.end - key.start >= 2
    and record.read(key.start, key.start + 1)[0] == '"'
  Unread { start: key.start + Int(is_quoted), end: key.end - Int(is_quoted), is_quoted }
}

// Removes the value's next block, which is full unless it's the last.
fn Unread.next_block(edit self, record: Record) -> List<u8> {
  if not @is_quoted {
    end = min(@start + key_block_size, @end)
    return record.read(replace(edit @start, end), end)
  }

  var block = List<u8>()
  block.reserve_exact(key_block_size)
  while block.size < key_block_size and @start < @end {
    text = record.read(@start, min(@start + key_block_size - block.size, @end))

    // The text may end between two quotes, and then one more byte is passed than was read.
    var passed: Size = 0
    while passed < text.size {
      block.push(text[passed])
      passed += if text[passed] == '"' and @start + passed + 1 < @end { 2 } else { 1 }
    }

    @start += passed
  }

  block
}
