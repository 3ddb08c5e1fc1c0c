part of field

proof fn later_parts(by: Field, line: [u8], number: Int) {
  require number >= 1
  decreases number

  start = by.start_in(line, number)
  parts = line.parts(by.separator())
  claim (start <= line.size) == (number <= parts.size)
  claim if start <= line.size { line[start..].parts(by.separator()) == parts[number - 1..] }

  if number > 1 { later_parts(by, line, number - 1) }
}

proof fn starts_rise(by: Field, line: [u8], earlier: Int, later: Int) {
  require earlier <= later
  decreases later - earlier
  claim by.start_in(line, earlier) <= by.start_in(line, later)

  if earlier < later { starts_rise(by, line, earlier, later - 1) }
}

// The mask has a bit for each place in the line's first block, from `from`, where a field ends.
spec fn marks_ends(mask: u64, by: Field, line: [u8], from: Int) -> Bool {
  from >= 0 and every k in 0..64 {
    has_bit(mask, k) == (from <= k <= line.size and (k == line.size or line[k] == by.separator()))
  }
}

proof fn next_end(mask: u64, by: Field, line: [u8], from: Int) {
  require mask != 0, marks_ends(mask, by, line, from)

  end = masks.first_set_bit(mask)
  claim from <= end <= line.size and by.end_in(line, from) == end
  claim marks_ends(masks.clear_first_set_bit(mask), by, line, end + 1)
}

proof fn masked_words(bytes: [u8], size: Int) {
  require bytes.size == 16, 0 <= size <= 16

  (low, high) = (key_masks[size].0, key_masks[size].1)
  claim as_words(bytes[..size]) == (bytes.load_le64(0) & low, bytes.load_le64(8) & high)
}

// The field with this number starts at `start`, and hasn't ended before `reached`.
spec fn Field.is_in_field(self, line: [u8], number: Int, start: Int, reached: Int) -> Bool {
  1 <= number <= @number
    and start == @start_in(line, number)
    and start <= reached <= line.size
    and every at in start..reached { line[at] != @separator() }
}

spec fn Field.marks_separators(self, mask: u64, line: [u8], block: Int, from: Int) -> Bool {
  block >= 0 and every k in 0..64 {
    has_bit(mask, k) == (from <= block + k < line.size and line[block + k] == @separator())
  }
}

proof fn next_separator(mask: u64, by: Field, line: [u8], block: Int, number: Int, start: Int) {
  require mask != 0, by.marks_separators(mask, line, block, start)
  require by.is_in_field(line, number, start, max(block, start))

  end = block + masks.first_set_bit(mask)
  claim start <= end < line.size and by.end_in(line, start) == end
  claim by.marks_separators(masks.clear_first_set_bit(mask), line, block, end + 1)
}

// A block that runs past a line's end is blanked just as the line is, as far as they both go.
proof fn same_start(format: Format, block: [u8], line: [u8]) {
  size = min(block.size, line.size)

  require block[..size] == line[..size]

  claim format.blanked(block)[..size] == format.blanked(line)[..size]
}
