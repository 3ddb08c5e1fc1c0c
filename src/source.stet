// Divides the input or a pile into chunks, which needn't end where records do.
import io
import ./checker { Checker }
import ./field { FieldNumber }
import ./inputs { Inputs }
import ./lines
import ./origin { PendingRead }
import ./pieces { Pieces }
import ./quotes { Format, Quoting }
import ./record { Partial, Record }
import ./shelf

// How much a list grows at a time as it's read into, so that a short input takes little memory.
const read_ahead_step = 64 * 1024

pub type Source {
  inputs: Inputs,
  checker: Checker,  // It follows CSV's quotes from one chunk to the next.
  ahead: Size = 0,   // How many bytes `holds_all` read.
  ahead_used: Size = 0,
  pub readonly chunks: Size = 0,
}

// In CSV, reading it will refuse a bad quote, or a record that has fewer than so many `fields`.
pub fn Source.new(take inputs: Inputs, format: Format, fields: FieldNumber = 1) -> Source {
  Source { inputs, checker: Checker.new(format, fields) }
}

pub fn Source.format(self) -> Format { @checker.format }

// The chunks are numbered from 0, and all those after the end are empty. `quoting` is as the
// earlier ones left it.
pub data Chunk { number: Size, quoting: Quoting, bytes: PendingRead }

// Returns the next chunk, which is in `into` once its bytes' `finish` has been called. `ahead` has
// to begin with what `holds_all` read.
pub fn Source.next(edit self, ahead: [u8], edit into: [u8]) -> Chunk {
  require into.size > 0

  (number, quoting) = (@chunks, @checker.quoting)
  @chunks += 1
  bytes = if @ahead_used < @ahead { @repeat(ahead, edit into) } else { @read_on(edit into) }
  if @format() is :lines(_) { return Chunk { number, quoting, bytes } }

  // The next chunk's quoting depends on this one's bytes, so CSV is read in turn, even from a file.
  size = bytes.finish(edit into)
  @checker.check_chunk(into[..size])
  Chunk { number, quoting, bytes: PendingRead.done(size) }
}

// Gives the next of the bytes that were read ahead.
fn Source.repeat(edit self, ahead: [u8], edit into: [u8]) -> PendingRead {
  size = min(@ahead - @ahead_used, into.size)
  into[..size].copy_from(ahead[@ahead_used..@ahead_used + size])
  @ahead_used += size
  PendingRead.done(size)
}

// No quote may run on into the next input.
fn Source.read_on(edit self, edit into: [u8]) -> PendingRead {
  @inputs.start_read(edit into, () => @checker.check_end())
}

// Reads ahead into an empty list, and returns whether that has all the records, they have fewer
// than `limit` bytes, and `fits` accepts their numbers of bytes and of records.
pub fn Source.holds_all(
  edit self,
  edit buffer: List<u8>,
  limit: Size,
  fits: fn(Size, Size) -> Bool,
) -> Bool {
  require buffer.is_empty()
  claim buffer.size <= limit
  claim if succeeds and result { fits(buffer.size, lines.whole_records(buffer, @format())) }
  claim @format() == old @format()

  if @inputs.least_left() >= limit { return false }

  // The checker goes back to the start afterward, since `next` gives these bytes again.
  (format, at_start) = (@format(), copy @checker)
  var records: Size = 0, quoting = Quoting.ready
  while buffer.size < limit {
    invariant records == lines.whole_records(buffer, format)
    invariant quoting == format.after(:ready, buffer) and @format() == format

    start = buffer.size
    buffer.grow_to(min(start + read_ahead_step, limit), 0)
    size = @read_on(edit buffer[start..]).finish(edit buffer[start..])
    buffer.truncate(start + size)
    @checker.check_chunk(buffer[start..])
    if size == 0 {
      if (buffer.last() else '\n') == '\n' { break }
      buffer.push('\n')
    }

    proof quotes.divides(format, :ready, buffer, start)
    records += lines.count(buffer[start..], format, edit quoting)
  }

  (@ahead, @checker) = (buffer.size, at_start)
  buffer.size < limit and fits(buffer.size, records)
}

// Calls `f` with each record. One that's in several chunks, and longer than `window`, is stored in
// `temp_folder` during its call.
pub fn Source.each_record<E>(
  edit self,
  ahead: [u8],
  chunk_size: Size,
  window: Size,
  temp_folder: Path,
  f: fn(Record) fails E | io.Error,
) {
  var buffer = List.filled(chunk_size, u8(0))
  var partial = Partial.new(window), finished = Partial.new(window)
  loop {
    // A pile may take minutes to read, and nothing else here would notice a signal.
    shelf.stop_if_canceled()

    chunk = @next(ahead, edit buffer)
    size = chunk.bytes.finish(edit buffer)
    pieces = Pieces.of(buffer[..size], @format(), chunk.quoting)
    if pieces.carry(edit partial, edit finished, temp_folder) { f(finished.record()) }
    _ = lines.each_span(pieces.whole, @format(), (start, end) => f(:held(pieces.whole[start..end])))
    if size == 0 { return }
  }
}
