// Finds the records among some bytes. A record is a line, with its newline.
import masks

// Where a record or a key is among some bytes.
pub data Span { start: u32, end: u32 }

pub inline fn Span.of(self, bytes: [u8]) -> [u8] { bytes[@start..@end] }

// Calls `f` with the start and the end of each whole record, and returns where the last one ends.
// It tests 64 bytes at a time, since records are often too short for a search each to pay.
pub simd fn each_span<E>(bytes: [u8], f: fn(Size, Size) fails E) -> Size {
  var start: Size = 0
  for block in 0..bytes.size by 64 {
    var newlines = newlines_at(bytes, block)
    while newlines != 0 {
      end = block + masks.first_set_bit(newlines) + 1
      f(start, end)
      start = end
      newlines = masks.clear_first_set_bit(newlines)
    }
  }

  start
}

pub simd fn count(bytes: [u8]) -> Size { bytes.count(byte => byte == '\n') }

// Returns a bit for each newline among the 64 bytes from `at`, or as many as there are.
inline fn newlines_at(bytes: [u8], at: Size) -> u64 {
  if at + 64 <= bytes.size { return masks.bitmask_x64(k => bytes[at + k] == '\n') }

  var newlines: u64 = 0
  for k, byte in bytes[at..] {
    if byte == '\n' { newlines |= u64(1) << k }
  }

  newlines
}

test "a newline is found at each place in a block, and an unfinished record is left" {
  for length in 0..200 {
    var found = List<(Size, Size)>()
    end = each_span(
      "{"x".repeat(length)}\n\n{"y".repeat(70)}\nz",
      (from, to) => found.push((from, to)),
    )
    expect found == [(0, length + 1), (length + 1, length + 2), (length + 2, length + 73)]
    expect end == length + 73
  }
}
