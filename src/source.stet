// Reads the input or a pile in order, and holds only a window of it.
import file_changes
import io
import ./lines
import ./record { Record }

pub type Source {
  reader: io.Reader,
  buffer: List<u8> = [],        // It begins at the start of a record.
  is_mid_record: Bool = false,  // The last byte from `reader` wasn't a newline.
  has_ended: Bool = false,
}

pub fn Source.new(take reader: io.Reader) -> Source { Source { reader } }

// Makes room for the buffer to grow to `size` bytes without moving. That takes no memory until it's
// used.
pub fn Source.reserve(edit self, size: Size) { @buffer.reserve_exact(size) }

// Gives up the buffer, with its room and whatever hasn't been used up.
pub fn Source.into_buffer(take self) -> List<u8> { take @buffer }

// Reads ahead, and returns whether the buffer has all the records, they have fewer than `limit`
// bytes, and `fits` accepts their numbers of bytes and of records. It may hold `limit` bytes.
pub fn Source.holds_all(edit self, limit: Size, fits: fn(Size, Size) -> Bool) -> Bool {
  if @reader.size() is some(size) and size >= limit { return false }

  @fill(limit)
  @buffer.size < limit and fits(@buffer.size, lines.count(@buffer))
}

// Calls `f` with each record, and holds `window` bytes at a time. A longer record is stored in
// `temp_folder` during its call.
pub fn Source.each_record<E>(
  edit self,
  window: Size,
  temp_folder: Path,
  f: fn(Record) fails E | io.Error,
) {
  require window > 0

  loop {
    @fill(window)
    if @buffer.is_empty() { return }

    if @buffer.has('\n') {
      used = lines.each_span(@buffer, (start, end) => f(:held(@buffer[start..end])))
      @buffer.remove_range(0, used)
    } else {
      file = file_changes.create_unnamed(temp_folder)
      f(:stored(file, @move_record_to(file, window)))
    }
  }
}

// Moves the next record to an empty file, and returns its size.
fn Source.move_record_to(edit self, file: io.File, window: Size) -> Size {
  var size: Size = 0
  loop {
    @fill(window)
    if @buffer.is_empty() { panic("`fill` ends the last record with a newline") }

    newline = @buffer.find('\n')
    length = if newline is some(at) { at + 1 } else { @buffer.size }
    file.write_at(size, @buffer[..length])
    @buffer.remove_range(0, length)
    size += length
    if newline is not none { return size }
  }
}

// Reads until the buffer has `size` bytes or the input ends. A last record that lacks its newline
// is given one, or it would run into whichever record came next.
fn Source.fill(edit self, size: Size) {
  while @buffer.size < size and not @has_ended {
    if @reader.fill(1) == 0 {
      if @is_mid_record { @buffer.push('\n') }
      @has_ended = true
    } else {
      piece = @reader.buffered().first_items(size - @buffer.size)
      @buffer.extend(piece)
      @is_mid_record = not piece.ends_with("\n")
      @reader.skip(piece.size)
    }
  }
}
