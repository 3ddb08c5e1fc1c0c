// Finds the records among some bytes. A record is a line, with its newline.
import masks
import ./tables { set_word, word_size }

// How many bytes are tested or copied at once.
pub const block_size = 64

// Where a record or a key is among some bytes.
pub data Span { start: u32, end: u32 }

pub inline fn Span.of(self, bytes: [u8]) -> [u8] { bytes[@start..@end] }

pub inline fn Span.size(self) -> Size { @end - @start }

pub inline fn Span.bits(self) -> u64 { u64(@start) | (u64(@end) << 32) }

pub inline fn Span.from_bits(bits: u64) -> Span {
  Span { start: u32.wrap(bits), end: u32(bits >> 32) }
}

// Adds the end of each record that ends after `from` to a table that has `known` words, and returns
// how many it then has. Later words may be overwritten.
pub simd fn find_ends(bytes: [u8], from: Size, edit ends: [u8], known: Size) -> Size {
  require bytes.size + block_size < 1 << 32
  claim never allocates

  var count = known
  for block in from..bytes.size by block_size {
    var newlines = newlines_at(bytes, block)
    if word_size * (count + 2) <= ends.size {
      // Few blocks have more than two, and it's quicker to write two than to ask.
      second = newlines & (newlines -% 1)
      set_word(edit ends, count, u32(block + newlines.trailing_zeros() + 1))
      set_word(edit ends, count + 1, u32(block + second.trailing_zeros() + 1))
      count += Int(newlines != 0) + Int(second != 0)
      newlines = second & (second -% 1)
    }

    while newlines != 0 {
      set_word(edit ends, count, u32(block + masks.first_set_bit(newlines) + 1))
      count += 1
      newlines = masks.clear_first_set_bit(newlines)
    }
  }

  count
}

// Copies the block at `from`, or as much as there is of it, and returns a bit for each newline.
pub inline fn copy_block(bytes: [u8], from: Size, edit into: [u8]) -> u64 {
  require into.size == block_size

  if from + block_size <= bytes.size {
    into.copy_from(bytes[from..from + block_size])
  } else {
    into[..bytes.size - from].copy_from(bytes[from..])
  }

  newlines_at(bytes, from)
}

// Calls `f` with the start and the end of each whole record, and returns where the last one ends.
// It tests 64 bytes at a time, since records are often too short for a search each to pay.
pub simd fn each_span<E>(bytes: [u8], f: fn(Size, Size) fails E) -> Size {
  var start: Size = 0
  for block in 0..bytes.size by 64 {
    var newlines = newlines_at(bytes, block)
    while newlines != 0 {
      end = block + masks.first_set_bit(newlines) + 1
      f(start, end)
      start = end
      newlines = masks.clear_first_set_bit(newlines)
    }
  }

  start
}

pub simd fn count(bytes: [u8]) -> Size { bytes.count(byte => byte == '\n') }

// Returns a bit for each newline among the 64 bytes from `at`, or as many as there are.
inline fn newlines_at(bytes: [u8], at: Size) -> u64 {
  if at + 64 <= bytes.size { return masks.bitmask_x64(k => bytes[at + k] == '\n') }

  var newlines: u64 = 0
  for k, byte in bytes[at..] {
    if byte == '\n' { newlines |= u64(1) << k }
  }

  newlines
}

test "a newline is found at each place in a block, and an unfinished record is left" {
  for length in 0..200 {
    var found = List<(Size, Size)>()
    end = each_span(
      "{"x".repeat(length)}\n\n{"y".repeat(70)}\nz",
      (from, to) => found.push((from, to)),
    )
    expect found == [(0, length + 1), (length + 1, length + 2), (length + 2, length + 73)]
    expect end == length + 73
  }
}
