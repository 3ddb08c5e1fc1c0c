// Reads the input or a pile in order, and holds only a window of it.
import file_changes
import io
import ./lines
import ./record { Record }

// How much a list grows at a time as it's read into, so that a short input takes little memory.
const read_ahead_step = 64 * 1024

// Its buffer is only lent to it, and has to begin with the same `buffered` bytes from one call to
// the next.
pub type Source {
  reader: io.Reader,
  buffered: Size = 0,           // They begin at the start of a record.
  is_mid_record: Bool = false,  // The last byte from `reader` wasn't a newline.
  has_ended: Bool = false,
}

pub fn Source.new(take reader: io.Reader) -> Source { Source { reader } }

// Reads ahead into an empty list, and returns whether that has all the records, they have fewer
// than `limit` bytes, and `fits` accepts their numbers of bytes and of records.
pub fn Source.holds_all(
  edit self,
  edit buffer: List<u8>,
  limit: Size,
  fits: fn(Size, Size) -> Bool,
) -> Bool {
  require buffer.is_empty()
  claim buffer.size <= limit

  if @reader.size() is some(size) and size >= limit { return false }

  while buffer.size < limit and not @has_ended {
    buffer.grow_to(min(buffer.size + read_ahead_step, limit), 0)
    @fill(edit buffer)
  }

  buffer.truncate(@buffered)
  buffer.size < limit and fits(buffer.size, lines.count(buffer))
}

// Calls `f` with each record, and holds `window` bytes at a time. A longer record is stored in
// `temp_folder` during its call.
pub fn Source.each_record<E>(
  edit self,
  edit buffer: [u8],
  window: Size,
  temp_folder: Path,
  f: fn(Record) fails E | io.Error,
) {
  require 0 < window <= buffer.size

  loop {
    @fill(edit buffer[..window])
    if @buffered == 0 { return }

    if buffer[..@buffered].has('\n') {
      used = lines.each_span(buffer[..@buffered], (start, end) => f(:held(buffer[start..end])))
      @discard(edit buffer, used)
    } else {
      file = file_changes.create_unnamed(temp_folder)
      f(:stored(file, @move_record_to(file, edit buffer, window)))
    }
  }
}

// Moves the next record to an empty file, and returns its size.
fn Source.move_record_to(edit self, file: io.File, edit buffer: [u8], window: Size) -> Size {
  var size: Size = 0
  loop {
    @fill(edit buffer[..window])
    if @buffered == 0 { panic("`fill` ends the last record with a newline") }

    newline = buffer[..@buffered].find('\n')
    length = if newline is some(at) { at + 1 } else { @buffered }
    file.write_at(size, buffer[..length])
    @discard(edit buffer, length)
    size += length
    if newline is not none { return size }
  }
}

// Reads until the buffer is full or the input ends. A last record that lacks its newline
// is given one, or it would run into whichever record came next.
fn Source.fill(edit self, edit buffer: [u8]) {
  while @buffered < buffer.size and not @has_ended {
    if @reader.fill(1) == 0 {
      if @is_mid_record {
        buffer[@buffered] = '\n'
        @buffered += 1
      }

      @has_ended = true
    } else {
      piece = @reader.buffered().first_items(buffer.size - @buffered)
      buffer[@buffered..@buffered + piece.size].copy_from(piece)
      @buffered += piece.size
      @is_mid_record = not piece.ends_with("\n")
      @reader.skip(piece.size)
    }
  }
}

// Drops the first `size` bytes, and moves the rest to the start.
fn Source.discard(edit self, edit buffer: [u8], size: Size) {
  @buffered -= size
  buffer.copy_items(size, 0, @buffered)
}
