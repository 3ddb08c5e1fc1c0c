// The field that says which group a record is in. Its bytes are the record's key.
import io
import random
import siphash
import ./record { Record }

pub type FieldNumber = Int where it >= 1, "must be 1 or more"
pub data Field { number: FieldNumber, separator: u8 }

// A record has too few fields. `line` counts from 1.
pub data MissingField { line: Int, field: FieldNumber }

pub MissingField is Shown {
  fn text(self) -> LogLine { "line {@line} has no field {@field} (see --separator)" }
}

// Where a key is in its record.
pub data Place { start: Size, end: Size } where start <= end

// A stored key is read this much at a time. The order depends on it, through `hash`.
const block_size = 64 * 1024

// Returns none if the record has too few fields.
pub inline fn Field.find(self, record: [u8]) -> Place? {
  @locate(
    record.size,
    at => record[at],
    (from, to) => from + record[from..to].find_or_end(@separator),
  )
}

pub inline fn Field.find_in(self, record: Record) -> Place? {
  match record {
    :held(bytes) => @find(bytes)
    :stored(_, size) => @locate(
      size,
      at => record.read(at, at + 1)[0],
      (from, to) => {
        for at in from..to by block_size {
          if record.read(at, min(at + block_size, to)).find(@separator) is some(i) { return at + i }
        }

        to
      },
    )
  }
}

// `next_separator(from, to)` returns the position of the first in that range, or else `to`.
inline fn Field.locate<E>(
  self,
  size: Size,
  byte_at: fn(Size) -> u8 fails E,
  next_separator: fn(Size, Size) -> Size fails E,
) -> Place? {
  require size >= 1

  // The CR of a CR LF isn't part of the last field, or that would differ from the same field in a
  // longer record, or in a last record that had no line ending.
  end = if size >= 2 and byte_at(size - 2) == '\r' { size - 2 } else { size - 1 }
  var start: Size = 0
  for _ in 1..@number {
    separator = next_separator(start, end)
    if separator == end { return none }
    start = separator + 1
  }

  Place { start, end: next_separator(start, end) }
}

pub fn new_salt(edit rng: random.Rng) -> [u8; 16] {
  var salt = [u8(0); 16]
  salt.store_le64(0, rng.next())
  salt.store_le64(8, rng.next())
  salt
}

// Equal keys get equal hashes, whether they're held or stored. With a random `salt`, different keys
// get hashes that are as good as independent.
pub inline fn hash(record: Record, key: Place, salt: [u8; 16]) -> u64 {
  if record is :held(bytes) and key.end - key.start <= block_size {
    siphash.siphash13(salt, 0, bytes[key.start..key.end])
  } else {
    hash_by_blocks(record, key, salt)
  }
}

fn hash_by_blocks(record: Record, key: Place, salt: [u8; 16]) -> u64 {
  var so_far: u64 = 0, at = key.start
  loop {
    end = min(at + block_size, key.end)
    so_far = siphash.siphash13(salt, so_far, record.read(at, end))
    if end == key.end { return so_far }
    at = end
  }
}

pub fn are_equal(first: Record, first_key: Place, second: Record, second_key: Place) -> Bool {
  size = first_key.end - first_key.start
  if second_key.end - second_key.start != size { return false }
  if first is :held(a) and second is :held(b) {
    return a[first_key.start..first_key.end] == b[second_key.start..second_key.end]
  }

  for at in 0..size by block_size {
    end = min(at + block_size, size)
    block = first.read(first_key.start + at, first_key.start + end)
    if block != second.read(second_key.start + at, second_key.start + end) { return false }
  }

  true
}
