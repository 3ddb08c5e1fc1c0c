// The field that says which group a record is in. Its bytes are the record's key.
part proofs/field

import io
import masks
import random
import siphash
import ./lines { Span }
import ./record { Record }

pub type FieldNumber = Int where it >= 1, "must be 1 or more"
pub data Field { number: FieldNumber, separator: u8 }

// A record has too few fields. `line` counts from 1.
pub data MissingField { line: Int, field: FieldNumber }

pub MissingField is Shown {
  fn text(self) -> LogLine { "line {@line} has no field {@field} (see --separator)" }
}

// Where a key is in its record.
pub data Place { start: Size, end: Size } where start <= end

// A stored key is read this much at a time. The order depends on it, through `hash`.
const block_size = 64 * 1024

// A record's key, which is none if it has too few fields.
pub spec fn Field.key_in(self, record: [u8]) -> [u8]? {
  opaque
  line = without_ending(record)
  start = @start_in(line, @number)
  if start > line.size { none } else { line[start..@end_in(line, start)] }
}

// That's the field that splitting the line would give.
pub proof fn keys_are_fields(by: Field, record: [u8]) {
  claim by.key_in(record) == without_ending(record).parts(by.separator).get(by.number - 1)

  later_parts(by, without_ending(record), by.number)
}

spec fn without_ending(record: [u8]) -> [u8] {
  has_cr = record.size >= 2 and record[record.size - 2] == '\r'
  record[..max(record.size - 1 - Int(has_cr), 0)]
}

// Where the field with this number starts, which is past the line's end if there's none.
spec fn Field.start_in(self, line: [u8], number: Int) -> Int {
  claim result >= 0

  if number <= 1 { 0 } else { @end_in(line, @start_in(line, number - 1)) + 1 }
}

spec fn Field.end_in(self, line: [u8], start: Int) -> Int {
  claim result >= start

  if 0 <= start <= line.size { start + line[start..].find_or_end(@separator) } else { start }
}

// Returns none if the record has too few fields.
pub inline fn Field.find(self, record: [u8]) -> Place? {
  claim (result is none) == (@key_in(record) is none)
  claim if result is some(key) {
    key.end <= record.size and @key_in(record) == record[key.start..key.end]
  }

  end = line_end(record.size, at => record[at])
  spec line = without_ending(record)

  var start: Size = 0
  for _field in 1..@number {
    invariant start == @start_in(line, _field) and start <= end

    separator = start + record[start..end].find_or_end(@separator)
    proof starts_rise(self, line, _field + 1, @number)
    if separator == end { return none }
    start = separator + 1
  }

  Place { start, end: start + record[start..end].find_or_end(@separator) }
}

// The CR of a CR LF isn't part of the last field, or that would differ from the same field in a
// longer record, or in a last record that had no line ending.
inline fn line_end<E>(size: Size, byte_at: fn(Size) -> u8 fails E) -> Size {
  require size >= 1

  if size >= 2 and byte_at(size - 2) == '\r' { size - 2 } else { size - 1 }
}

// Does what `find` does, for one of many records. It tests a block at once, even past the record's
// end, and most keys end within that.
pub inline fn Field.find_among(self, bytes: [u8], record: Span) -> Span? {
  require record.end <= bytes.size
  claim record.start <= record.end
  claim (result is none) == (@key_in(bytes[record.start..record.end]) is none)
  claim if result is some(key) {
    key.start <= key.end <= record.end
      and @key_in(bytes[record.start..record.end]) == bytes[key.start..key.end]
  }

  start = Size(record.start)
  size = record.size()
  spec line = without_ending(bytes[record.start..record.end])
  if start + lines.block_size <= bytes.size and size >= 2 and @number <= lines.block_size {
    block = bytes[start..start + lines.block_size]
    var ends = masks.bitmask_x64(k => block[k] == @separator), key_start = 0
    last = size - 1 - Int(bytes[start + size - 2] == '\r')
    if last < lines.block_size { ends = (ends & ((u64(1) << last) - 1)) | (u64(1) << last) }
    for _field in 1..@number {
      // The mask has the ends of this field and the later ones, unless they're past the block.
      invariant ends == 0 or marks_ends(ends, self, line, key_start)
      invariant ends == 0 or key_start == @start_in(line, _field)

      proof if ends != 0 { next_end(ends, self, line, key_start) }
      key_start = masks.first_set_bit(ends) + 1
      ends = masks.clear_first_set_bit(ends)
    }

    if ends != 0 {
      proof next_end(ends, self, line, key_start)
      return Span { start: u32(start + key_start), end: u32(start + masks.first_set_bit(ends)) }
    }
  }

  @find_far(bytes, record)
}

fn Field.find_far(self, bytes: [u8], record: Span) -> Span? {
  key = try @find(record.of(bytes))
  Span { start: record.start + u32(key.start), end: record.start + u32(key.end) }
}

// For each size up to 16, the bits of two words that so many bytes fill.
const key_masks: List<(u64, u64)> = List.filled_by(17, size => {
  bytes = List.filled_by(16, at => if at < size { u8(255) } else { u8(0) })
  (bytes.load_le64(0), bytes.load_le64(8))
})

// Returns up to 16 bytes as two little-endian words, padded with zeros.
pub inline fn short_key(bytes: [u8], start: Size, size: Size) -> (u64, u64) {
  require size <= 16
  claim start + size <= bytes.size and result == as_words(bytes[start..start + size])

  if start + 16 > bytes.size { return padded(bytes[start..start + size]) }
  (low, high) = key_masks[size]
  proof masked_words(bytes[start..start + 16], size)
  (bytes.load_le64(start) & low, bytes.load_le64(start + 8) & high)
}

pub spec fn as_words(key: [u8]) -> (u64, u64) {
  opaque
  bytes = key + repeated_byte(0, 16)
  (bytes.load_le64(0), bytes.load_le64(8))
}

fn padded(key: [u8]) -> (u64, u64) {
  claim result == as_words(key)

  var bytes = [u8(0); 16]
  bytes[..key.size].copy_from(key)
  (bytes.load_le64(0), bytes.load_le64(8))
}

pub inline fn Field.find_in(self, record: Record) -> Place? {
  match record {
    :held(bytes) => @find(bytes)
    :stored(_, size) => @find_stored(record, size)
  }
}

// It reads each block once, however many fields that has.
fn Field.find_stored(self, record: Record, size: Size) -> Place? {
  end = line_end(size, at => record.read(at, at + 1)[0])
  var number = 1, start: Size = 0
  for at in 0..end by block_size {
    block = record.read(at, min(at + block_size, end))
    var from: Size = 0
    while block[from..].find(@separator) is some(skipped) {
      if number == @number { return Place { start, end: at + from + skipped } }
      from += skipped + 1
      (number, start) = (number + 1, at + from)
    }
  }

  if number == @number { Place { start, end } } else { none }
}

pub fn new_salt(edit rng: random.Rng) -> [u8; 16] {
  var salt = [u8(0); 16]
  salt.store_le64(0, rng.next())
  salt.store_le64(8, rng.next())
  salt
}

// Equal keys get equal hashes, whether they're held or stored. With a random `salt`, different keys
// get hashes that are as good as independent.
pub inline fn hash(record: Record, key: Place, salt: [u8; 16]) -> u64 {
  if record is :held(bytes) and key.end - key.start <= block_size {
    siphash.siphash13(salt, 0, bytes[key.start..key.end])
  } else {
    hash_by_blocks(record, key, salt)
  }
}

fn hash_by_blocks(record: Record, key: Place, salt: [u8; 16]) -> u64 {
  var so_far: u64 = 0, at = key.start
  loop {
    end = min(at + block_size, key.end)
    so_far = siphash.siphash13(salt, so_far, record.read(at, end))
    if end == key.end { return so_far }
    at = end
  }
}

pub fn are_equal(first: Record, first_key: Place, second: Record, second_key: Place) -> Bool {
  size = first_key.end - first_key.start
  if second_key.end - second_key.start != size { return false }
  if first is :held(a) and second is :held(b) {
    return a[first_key.start..first_key.end] == b[second_key.start..second_key.end]
  }

  for at in 0..size by block_size {
    end = min(at + block_size, size)
    block = first.read(first_key.start + at, first_key.start + end)
    if block != second.read(second_key.start + at, second_key.start + end) { return false }
  }

  true
}
