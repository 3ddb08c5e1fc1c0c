// Reads the input or a pile in order, and holds only a window of it.
import io
import ./lines

pub type Source {
  reader: io.Reader,
  buffer: List<u8> = [],        // It begins at the start of a record.
  is_mid_record: Bool = false,  // The last byte from `reader` wasn't a newline.
  has_ended: Bool = false,
}

pub fn Source.new(take reader: io.Reader) -> Source { Source { reader } }

// Returns all the records if they have fewer than `limit` bytes, and `fits` accepts their numbers
// of bytes and of records. Otherwise nothing is used up, though it may hold `limit` bytes.
pub fn Source.take_all_if(edit self, limit: Size, fits: fn(Size, Size) -> Bool) -> List<u8>? {
  if @reader.size() is some(size) and size >= limit { return none }

  @fill(limit)
  if @buffer.size < limit and fits(@buffer.size, lines.count(@buffer)) {
    @buffer.take()
  } else {
    none
  }
}

// Calls `f` with each record, and reads `window` bytes at a time.
pub fn Source.each_record<E>(take self, window: Size, f: fn([u8]) fails E | io.Error) {
  require window > 0

  var source = self
  loop {
    source.fill(source.buffer.size + window)
    if source.buffer.is_empty() { return }

    used = lines.each_span(source.buffer, (start, end) => f(source.buffer[start..end]))
    source.buffer.remove_range(0, used)
  }
}

// Reads until the buffer has `size` bytes or the input ends. A last record that lacks its newline
// is given one, or it would run into whichever record came next.
fn Source.fill(edit self, size: Size) {
  while @buffer.size < size and not @has_ended {
    if @reader.fill(1) == 0 {
      if @is_mid_record { @buffer.push('\n') }
      @has_ended = true
    } else {
      piece = @reader.buffered().first_items(size - @buffer.size)
      @buffer.extend(piece)
      @is_mid_record = not piece.ends_with("\n")
      @reader.skip(piece.size)
    }
  }
}
