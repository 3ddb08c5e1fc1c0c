// Divides the input or a pile into chunks, which needn't end where records do.
import cli
import io
import tasks
import ./checker { BadQuote, Checker }
import ./field { FieldNumber, MissingField }
import ./first_record { FirstRecord }
import ./header { BadTop, Top }
import ./ledger { Ledger }
import ./lines
import ./origin { Origin, PendingRead }
import ./quotes { Format, Quoting }
import ./record { Partial, Record }
import ./shelf { Stopped }
import ./pieces

// How much a list grows at a time as it's read into, so that a short input takes little memory.
const read_ahead_step = 64 * 1024

// Several inputs, which are read as one. Only one is open at a time, since there may be thousands.
data Joined {
  unopened: List<cli.FileOrDash>,  // The next is last.
  top: Top = :nothing,
  lacks_newline: Bool = false,
}

pub type Source {
  pub origin: Origin,
  joined: Joined? = none,
  ahead: Size = 0,  // How many bytes `holds_all` read.
  ahead_used: Size = 0,
  pub readonly chunks: Size = 0,
  checker: Checker = Checker.new(:lines('\t')),
  first: FirstRecord? = none,  // Until it has passed its check.
}

pub fn Source.new(take origin: Origin) -> Source { Source { origin } }

// Reads each of these in turn. A last record that lacks its newline is given one.
pub fn Source.join(take files: List<cli.FileOrDash>) -> Source {
  files.reverse()
  var source = Source.new(Origin.open(files.pop()?.path()))
  source.joined = Joined { unopened: files }
  source
}

// Moves on to the next input, and returns whether there was one.
pub fn Source.open_next(edit self) -> Bool {
  edit joined = @joined else return false
  file = joined.unopened.pop() else return false
  Ledger.begin_next()
  @origin = Origin.open(file.path())
  true
}

// Each later input will have this taken from its start.
pub fn Source.expect_top(edit self, top: Top) {
  if edit @joined is some(joined) { joined.top = top }
}

// If the rest is CSV, reading it will refuse a bad quote, or a record with too few fields.
pub fn Source.read_as(edit self, format: Format, fields: FieldNumber = 1) {
  @checker = Checker.new(format, fields)
}

// Reading the first record will refuse it if it seems to have another separator than the default.
pub fn Source.check_separator(edit self, format: Format) { @first = FirstRecord.new(format) }

pub fn Source.format(self) -> Format { @checker.format }

// The chunks are numbered from 0, and all those after the end are empty. `quoting` is as the
// earlier ones left it.
pub data Chunk { number: Size, quoting: Quoting, bytes: PendingRead }

// Returns the next chunk, which is in `into` once its bytes' `finish` has been called. `ahead` has
// to begin with what `holds_all` read.
pub fn Source.next(edit self, ahead: [u8], edit into: [u8]) -> Chunk {
  require into.size > 0

  (number, quoting) = (@chunks, @checker.quoting)
  @chunks += 1
  bytes = if @ahead_used < @ahead { @repeat(ahead, edit into) } else { @start_read(edit into) }
  if @format() is :lines(_) { return Chunk { number, quoting, bytes } }

  // The next chunk's quoting depends on this one's bytes, so CSV is read in turn, even from a file.
  size = bytes.finish(edit into)
  @checker.check_chunk(into[..size])
  Chunk { number, quoting, bytes: PendingRead.done(size) }
}

// Gives the next of the bytes that were read ahead.
fn Source.repeat(edit self, ahead: [u8], edit into: [u8]) -> PendingRead {
  size = min(@ahead - @ahead_used, into.size)
  into[..size].copy_from(ahead[@ahead_used..@ahead_used + size])
  @ahead_used += size
  PendingRead.done(size)
}

fn Source.start_read(edit self, edit into: [u8]) -> PendingRead {
  bytes = if @joined is none {
    @origin.start_read(edit into)
  } else {
    PendingRead.done(@read_joined(edit into))
  }

  edit first = @first else return bytes
  size = bytes.finish(edit into)
  if first.check(into[..size]) { @first = none }
  PendingRead.done(size)
}

// Reads some of one input, and returns how many bytes that is. It leaves nothing for later, when
// the file might have been closed. The checker has to have been given all the earlier bytes.
fn Source.read_joined(edit self, edit into: [u8]) -> Size {
  loop {
    read = @origin.start_read(edit into).finish(edit into)
    if read == 0 { @checker.check_end() }

    edit joined = @joined else panic("it has several inputs")
    (size, top) = (joined.pass(read, edit into), joined.top)
    Ledger.add_records(into[..size].count(byte => byte == '\n'))
    if size > 0 or not @open_next() { return size }
    top.skip(edit @origin, @format())
  }
}

// Takes note of the `size` bytes that were read, and returns how many there now are. At an input's
// end, it adds any newline that's lacking.
fn Joined.pass(edit self, size: Size, edit bytes: [u8]) -> Size {
  if size > 0 {
    @lacks_newline = bytes[size - 1] != '\n'
    return size
  }

  if not replace(edit @lacks_newline, false) { return 0 }
  bytes[0] = '\n'
  1
}

// Reads ahead into an empty list, and returns whether that has all the records, they have fewer
// than `limit` bytes, and `fits` accepts their numbers of bytes and of records.
pub fn Source.holds_all(
  edit self,
  edit buffer: List<u8>,
  limit: Size,
  fits: fn(Size, Size) -> Bool,
) -> Bool {
  require buffer.is_empty()
  claim buffer.size <= limit
  claim if succeeds and result { fits(buffer.size, lines.whole_records(buffer, @format())) }
  claim @format() == old @format()

  if @origin.size_left() is some(left) and left >= limit { return false }

  // The checker goes back to the start afterward, since `next` gives these bytes again.
  (format, at_start) = (@format(), copy @checker)
  var records: Size = 0, quoting = Quoting.ready
  while buffer.size < limit {
    invariant records == lines.whole_records(buffer, format)
    invariant quoting == format.after(:ready, buffer) and @format() == format

    start = buffer.size
    buffer.grow_to(min(start + read_ahead_step, limit), 0)
    size = @start_read(edit buffer[start..]).finish(edit buffer[start..])
    buffer.truncate(start + size)
    @checker.check_chunk(buffer[start..])
    if size == 0 {
      if (buffer.last() else '\n') == '\n' { break }
      buffer.push('\n')
    }

    proof quotes.divides(format, :ready, buffer, start)
    records += lines.count(buffer[start..], format, edit quoting)
  }

  (@ahead, @checker) = (buffer.size, at_start)
  buffer.size < limit and fits(buffer.size, records)
}

// Calls `f` with each record. One that's in several chunks, and longer than `window`, is stored in
// `temp_folder` during its call.
pub fn Source.each_record<E>(
  edit self,
  ahead: [u8],
  chunk_size: Size,
  window: Size,
  temp_folder: Path,
  f: fn(Record) fails E | io.Error,
) {
  var buffer = List.filled(chunk_size, u8(0))
  var partial = Partial.new(window), finished = Partial.new(window)
  loop {
    // A pile may take minutes to read, and nothing else here would notice a signal.
    if not tasks.yield_now() { fail Stopped {} }

    chunk = @next(ahead, edit buffer)
    size = chunk.bytes.finish(edit buffer)
    pieces = pieces.Pieces.of(buffer[..size], @format(), chunk.quoting)
    if pieces.carry(edit partial, edit finished, temp_folder) { f(finished.record()) }
    _ = lines.each_span(pieces.whole, @format(), (start, end) => f(:held(pieces.whole[start..end])))
    if size == 0 { return }
  }
}
