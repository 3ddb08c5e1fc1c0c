// Divides the input or a pile into chunks, which needn't end where records do.
import cli
import io
import system { FileId }
import tasks
import ./checker { BadQuote, Checker }
import ./field { FieldNumber, MissingField }
import ./first_record { FirstRecord }
import ./header { BadTop, Top }
import ./ledger { Ledger }
import ./lines
import ./quotes { Format, Quoting }
import ./record { Partial, Record }
import ./shelf { Stopped }

// How much a list grows at a time as it's read into, so that a short input takes little memory.
const read_ahead_step = 64 * 1024

// A smaller file is read as a stream, since those in /proc and /sys misstate their sizes.
const min_shared_file = 1 << 20

// Some of a file that's open elsewhere.
data Extent { file: FileId, name: Text, start: Size, end: Size }

// Several cores can read a file at once, but they have to take turns at a stream.
type Origin = stream(io.Reader) | file(Extent)

// Several inputs, which are read as one. Only one is open at a time, since there may be thousands.
data Joined {
  unopened: List<cli.FileOrDash>,  // The next is last.
  top: Top = :nothing,
  lacks_newline: Bool = false,
}

pub type Source {
  origin: Origin,
  opened: io.File? = none,  // The input, which stays open for as long as it's the origin.
  joined: Joined? = none,
  ahead: Size = 0,  // How many bytes `holds_all` read.
  ahead_used: Size = 0,
  pub readonly chunks: Size = 0,
  has_ended: Bool = false,
  checker: Checker = Checker.new(:lines('\t')),
  first: FirstRecord? = none,  // Until it has passed its check.
}

pub fn Source.new(take reader: io.Reader) -> Source { Source { origin: :stream(reader) } }

// Reads the first `size` bytes of a file, which has to stay open.
pub fn Source.of_file(file: io.File, size: Size) -> Source {
  Source { origin: :file(Extent { file: file.handle.id(), name: file.name, start: 0, end: size }) }
}

// Reads a file up to the size that it has now, or else standard input.
pub fn Source.open(path: Path?) -> Source {
  reader = io.reader_or_stdin(path)
  if (reader.size() else 0) < min_shared_file { return Source.new(reader) }

  opened: io.File? = if path is some(named) { io.open(named) } else { io.open_stdin() }
  file = take opened else return Source.new(reader)
  var source = Source.of_file(file, file.size())
  source.opened = file
  source
}

// Reads each of these in turn, as `open` would. A last record that lacks its newline is given one.
pub fn Source.join(take files: List<cli.FileOrDash>) -> Source {
  files.reverse()
  var source = Source.open(files.pop()?.path())
  source.joined = Joined { unopened: files }
  source
}

// Moves on to the next input, and returns whether there was one.
pub fn Source.open_next(edit self) -> Bool {
  edit joined = @joined else return false
  file = joined.unopened.pop() else return false
  Ledger.begin_next()
  Source { origin, opened, .. } = Source.open(file.path())
  (@origin, @opened, @has_ended) = (origin, opened, false)
  true
}

// Each later input will have this taken from its start.
pub fn Source.expect_top(edit self, top: Top) {
  if edit @joined is some(joined) { joined.top = top }
}

// If the rest is CSV, reading it will refuse a bad quote, or a record with too few fields.
pub fn Source.read_as(edit self, format: Format, fields: FieldNumber = 1) {
  @checker = Checker.new(format, fields)
}

// Reading the first record will refuse it if it seems to have another separator than the default.
pub fn Source.check_separator(edit self, format: Format) { @first = FirstRecord.new(format) }

pub fn Source.format(self) -> Format { @checker.format }

pub const byte_order_mark = "\u{feff}"

// Whether it begins with UTF-8's byte-order mark. Ask before any of it is read.
pub fn Source.has_byte_order_mark(edit self) -> Bool {
  var first = List.filled(byte_order_mark.size, u8(0))
  size = @peek(edit first)
  first[..size] == byte_order_mark.bytes
}

// Whether the input that's open has no more bytes.
pub fn Source.is_at_end(edit self) -> Bool {
  var next = [u8(0)]
  @peek(edit next) == 0
}

// Fills `into` with the open input's next bytes, or as many as there are, and returns how many.
// They're left to be read again. Ask before any chunk is read from that input.
pub fn Source.peek(edit self, edit into: [u8]) -> Size {
  match edit @origin {
    :file(left) => {
      size = min(left.end - left.start, into.size)
      Chunk { number: 0, size, unread: left }.finish(edit into)
      size
    }
    :stream(reader) => {
      if not @has_ended { @has_ended = reader.fill(into.size) < into.size }
      piece = reader.buffered().first_items(into.size)
      into[..piece.size].copy_from(piece)
      piece.size
    }
  }
}

// Leaves out some of the bytes that `peek` gave.
pub fn Source.skip(edit self, size: Size) {
  match edit @origin {
    :file(left) => left.start += size
    :stream(reader) => reader.skip(size)
  }
}

// The chunks are numbered from 0, and all those after the end are empty.
pub type Chunk {
  pub readonly number: Size,
  pub readonly size: Size,
  pub readonly quoting: Quoting = :ready,  // As the earlier chunks left it.
  unread: Extent? = none,
}

// Returns the next chunk, which is in `into` once its `finish` has been called. `ahead` has to
// begin with what `holds_all` read.
pub fn Source.next(edit self, ahead: [u8], edit into: [u8]) -> Chunk {
  require into.size > 0

  chunk = @begin_next(ahead, edit into)
  if @format() is :lines(_) { return chunk }

  // The next chunk's quoting depends on this one's bytes, so CSV is read in turn, even from a file.
  quoting = @checker.quoting
  chunk.finish(edit into)
  @checker.check_chunk(into[..chunk.size])
  Chunk { number: chunk.number, size: chunk.size, quoting }
}

fn Source.begin_next(edit self, ahead: [u8], edit into: [u8]) -> Chunk {
  number = @chunks
  @chunks += 1
  if @ahead_used == @ahead { return @begin_read(number, edit into) }

  size = min(@ahead - @ahead_used, into.size)
  into[..size].copy_from(ahead[@ahead_used..@ahead_used + size])
  @ahead_used += size
  Chunk { number, size }
}

fn Source.begin_read(edit self, number: Size, edit into: [u8]) -> Chunk {
  chunk = if @joined is none {
    @begin_from_origin(number, edit into)
  } else {
    Chunk { number, size: @read_joined(edit into) }
  }

  edit first = @first else return chunk
  chunk.finish(edit into)
  if first.check(into[..chunk.size]) { @first = none }
  Chunk { number, size: chunk.size }
}

// Reads some of one input, and returns how many bytes that is. It leaves nothing for later, when
// the file might have been closed. The checker has to have been given all the earlier bytes.
fn Source.read_joined(edit self, edit into: [u8]) -> Size {
  loop {
    chunk = @begin_from_origin(0, edit into)
    chunk.finish(edit into)
    if chunk.size == 0 { @checker.check_end() }

    edit joined = @joined else panic("it has several inputs")
    (size, top) = (joined.pass(chunk.size, edit into), joined.top)
    Ledger.add_records(into[..size].count(byte => byte == '\n'))
    if size > 0 or not @open_next() { return size }
    top.skip(edit self, @format())
  }
}

// Takes note of the `size` bytes that were read, and returns how many there now are. At an input's
// end, it adds any newline that's lacking.
fn Joined.pass(edit self, size: Size, edit bytes: [u8]) -> Size {
  if size > 0 {
    @lacks_newline = bytes[size - 1] != '\n'
    return size
  }

  if not replace(edit @lacks_newline, false) { return 0 }
  bytes[0] = '\n'
  1
}

fn Source.begin_from_origin(edit self, number: Size, edit into: [u8]) -> Chunk {
  match edit @origin {
    :file(left) => {
      size = min(left.end - left.start, into.size)
      unread = Extent { ..left, end: left.start + size }
      left.start += size
      Chunk { number, size, unread }
    }
    :stream(reader) => {
      var size: Size = 0
      while size < into.size {
        if not @has_ended { @has_ended = reader.fill(1) == 0 }
        piece = reader.buffered().first_items(into.size - size)
        if piece.is_empty() { break }
        into[size..size + piece.size].copy_from(piece)
        size += piece.size
        reader.skip(piece.size)
      }

      Chunk { number, size }
    }
  }
}

// Does the part of the reading that other cores needn't wait for.
pub fn Chunk.finish(self, edit into: [u8]) {
  from = @unread else return
  size = from.file.read(from.start, edit into[..@size]) catch why {
    fail io.Error { path: from.name, reason: why }
  }

  // This is what an `io.Reader` says of a file that has become shorter.
  if size < @size { fail io.Error { path: from.name, reason: :busy } }
}

// Reads ahead into an empty list, and returns whether that has all the records, they have fewer
// than `limit` bytes, and `fits` accepts their numbers of bytes and of records.
pub fn Source.holds_all(
  edit self,
  edit buffer: List<u8>,
  limit: Size,
  fits: fn(Size, Size) -> Bool,
) -> Bool {
  require buffer.is_empty()
  claim buffer.size <= limit
  claim if succeeds and result { fits(buffer.size, lines.whole_records(buffer, @format())) }
  claim @format() == old @format()

  if @origin is :file(all) and all.end - all.start >= limit { return false }

  // The checker goes back to the start afterward, since `next` gives these bytes again.
  (format, at_start) = (@format(), copy @checker)
  var records: Size = 0, quoting = Quoting.ready
  while buffer.size < limit {
    invariant records == lines.whole_records(buffer, format)
    invariant quoting == format.after(:ready, buffer) and @format() == format

    start = buffer.size
    buffer.grow_to(min(start + read_ahead_step, limit), 0)
    chunk = @begin_read(0, edit buffer[start..])
    chunk.finish(edit buffer[start..])
    buffer.truncate(start + chunk.size)
    @checker.check_chunk(buffer[start..])
    if chunk.size == 0 {
      if (buffer.last() else '\n') == '\n' { break }
      buffer.push('\n')
    }

    proof quotes.divides(format, :ready, buffer, start)
    records += lines.count(buffer[start..], format, edit quoting)
  }

  (@ahead, @checker) = (buffer.size, at_start)
  buffer.size < limit and fits(buffer.size, records)
}

// A chunk's bytes. `head` belongs to the record that was under way, `whole` is whole records, and
// `tail` begins another.
pub data Pieces { head: [u8], is_head_ended: Bool, whole: [u8], tail: [u8] }

pub fn Pieces.of(chunk: [u8], format: Format, quoting: Quoting) -> Pieces {
  spec blanked = format.blanked_from(quoting, chunk)
  claim result.head + result.whole + result.tail == chunk
  claim result.head.size == lines.record_at(blanked, 0, :lines(format.separator())).size
  claim result.is_head_ended == (blanked[..result.head.size].last() == '\n')
  claim result.whole.is_empty() or format.blanked(result.whole).last() == '\n'
  claim not blanked[chunk.size - result.tail.size..].has('\n')
  claim result.is_head_ended or result.head == chunk

  newline = lines.find_end(chunk, format, quoting)
  start = min(newline + 1, chunk.size)
  end = start + lines.whole_size(chunk[start..], format)
  proof if newline < chunk.size { quotes.starts_afresh(format, quoting, chunk, start) }
  proof quotes.divides(format, :ready, chunk[start..], end - start)
  Pieces {
    head: chunk[..start],
    is_head_ended: newline < chunk.size,
    whole: chunk[start..end],
    tail: chunk[end..],
  }
}

// Carries `partial` over this chunk. If its record ends there, this moves that to `finished`, and
// returns true. A last record that lacks its newline is given one, or it would run into whichever
// record came next.
pub fn Pieces.carry(
  self,
  edit partial: Partial,
  edit finished: Partial,
  temp_folder: Path,
) -> Bool {
  // No byte of the head or the tail is lost. An empty head is the end of the input.
  spec lacks_newline = @head.is_empty() and old partial.size > 0
  spec ending = if lacks_newline { "\n".bytes } else { @head }
  claim if succeeds { result == (lacks_newline or @is_head_ended) }
  claim if succeeds and not result { partial.has_added(old partial, ending) }
  claim if succeeds and result {
    finished.has_added(old partial, ending)
      and partial.size == @tail.size
      and (partial.bytes() is none or partial.bytes() == @tail)
  }

  is_cut_off = @head.is_empty() and partial.size > 0
  partial.add(if is_cut_off { "\n".bytes } else { @head }, temp_folder)
  if not is_cut_off and not @is_head_ended { return false }

  swap(edit partial, edit finished)
  partial.clear()
  partial.add(@tail, temp_folder)
  true
}

// Calls `f` with each record. One that's in several chunks, and longer than `window`, is stored in
// `temp_folder` during its call.
pub fn Source.each_record<E>(
  edit self,
  ahead: [u8],
  chunk_size: Size,
  window: Size,
  temp_folder: Path,
  f: fn(Record) fails E | io.Error,
) {
  var buffer = List.filled(chunk_size, u8(0))
  var partial = Partial.new(window), finished = Partial.new(window)
  loop {
    // A pile may take minutes to read, and nothing else here would notice a signal.
    if not tasks.yield_now() { fail Stopped {} }

    chunk = @next(ahead, edit buffer)
    chunk.finish(edit buffer)
    pieces = Pieces.of(buffer[..chunk.size], @format(), chunk.quoting)
    if pieces.carry(edit partial, edit finished, temp_folder) { f(finished.record()) }
    _ = lines.each_span(pieces.whole, @format(), (start, end) => f(:held(pieces.whole[start..end])))
    if chunk.size == 0 { return }
  }
}
