// Shuffles records that fit in memory.
import masks
import random

// Offsets are 32 bits, which halves the index. It's no limit on the input, since a larger pile is
// scattered again.
pub const max_bytes = (1 << 32) - 1

// Where a record is among its batch's bytes. It includes the newline.
data Span { start: u32, end: u32 }

// How many records ahead to ask for memory that will be read at random.
const lookahead = 16

// Some records in their shuffled order, and how many of them have been written.
pub type Batch { bytes: List<u8>, order: List<Span>, written: Size = 0 }

// `bytes` has to be whole records, each with its newline.
pub fn Batch.shuffled(take bytes: List<u8>, edit rng: random.Rng) -> Batch {
  require bytes.size <= max_bytes

  var order = find_records(bytes)
  rng.shuffle(edit order)
  Batch { bytes, order }
}

// Passes the records to `add`, in their shuffled order.
pub fn Batch.write<E>(edit self, add: fn([u8]) fails E) {
  for at in @written..@order.size {
    if @order.get(at + lookahead) is some(soon) { @bytes.prefetch(soon.start) }
    add(@bytes[@order[at].start..@order[at].end])
  }

  @written = @order.size
}

// Tests 64 bytes at a time, since records are often too short for a search each to pay.
simd fn find_records(bytes: [u8]) -> List<Span> {
  require bytes.size <= max_bytes

  var spans = List<Span>(), start: u32 = 0, at: Size = 0
  while at + 64 <= bytes.size {
    var newlines = masks.bitmask_x64(k => bytes[at + k] == '\n')
    while newlines != 0 {
      end = u32(at + masks.first_set_bit(newlines) + 1)
      spans.push(Span { start, end })
      start = end
      newlines = masks.clear_first_set_bit(newlines)
    }

    at += 64
  }

  for last in at..bytes.size {
    if bytes[last] == '\n' {
      spans.push(Span { start, end: u32(last + 1) })
      start = u32(last + 1)
    }
  }

  spans
}
