// The bytes of one open input or pile.
import io
import system { FileId }

// A smaller file is read as a stream, since those in /proc and /sys misstate their sizes.
const min_shared_file = 1 << 20

// Some of a file that's open elsewhere.
data Extent { file: FileId, name: Text, start: Size, end: Size }

// Several cores can read a file at once, but they have to take turns at a stream.
type Remaining = stream(io.Reader) | file(Extent)

pub type Origin {
  left: Remaining,
  opened: io.File? = none,  // An input's file, which has to stay open while it's read.
  has_ended: Bool = false,
}

pub fn Origin.of_stream(take reader: io.Reader) -> Origin { Origin { left: :stream(reader) } }

// Reads the first `size` bytes of a file, which has to stay open.
pub fn Origin.of_file(file: io.File, size: Size) -> Origin {
  Origin { left: :file(Extent { file: file.handle.id(), name: file.name, start: 0, end: size }) }
}

// Reads a file up to the size that it has now, or else standard input.
pub fn Origin.open(path: Path?) -> Origin {
  reader = io.reader_or_stdin(path)
  if (reader.size() else 0) < min_shared_file { return Origin.of_stream(reader) }

  opened: io.File? = if path is some(named) { io.open(named) } else { io.open_stdin() }
  file = take opened else return Origin.of_stream(reader)
  var origin = Origin.of_file(file, file.size())
  origin.opened = file
  origin
}

// It's none for a stream.
pub fn Origin.size_left(self) -> Size? {
  :file(left) = @left else return none
  left.end - left.start
}

pub fn Origin.is_at_end(edit self) -> Bool {
  var next = [u8(0)]
  @peek(edit next) == 0
}

// Fills `into` with the next bytes, or as many as there are, and returns how many. They're left to
// be read again.
pub fn Origin.peek(edit self, edit into: [u8]) -> Size {
  match edit @left {
    :file(left) =>
      PendingRead { size: min(left.end - left.start, into.size), from: left }.finish(edit into)
    :stream(reader) => {
      if not @has_ended { @has_ended = reader.fill(into.size) < into.size }
      piece = reader.buffered().first_items(into.size)
      into[..piece.size].copy_from(piece)
      piece.size
    }
  }
}

// Leaves out some of the bytes that `peek` gave.
pub fn Origin.skip(edit self, size: Size) {
  match edit @left {
    :file(left) => left.start += size
    :stream(reader) => reader.skip(size)
  }
}

// Takes as many of the next bytes as fit in `into`. A stream's are read now, but a file's are left
// for the result's `finish`.
pub fn Origin.start_read(edit self, edit into: [u8]) -> PendingRead {
  match edit @left {
    :file(left) => {
      size = min(left.end - left.start, into.size)
      from = Extent { ..left, end: left.start + size }
      left.start += size
      PendingRead { size, from }
    }
    :stream(reader) => {
      var size: Size = 0
      while size < into.size {
        if not @has_ended { @has_ended = reader.fill(1) == 0 }
        piece = reader.buffered().first_items(into.size - size)
        if piece.is_empty() { break }
        into[size..size + piece.size].copy_from(piece)
        size += piece.size
        reader.skip(piece.size)
      }

      PendingRead.done(size)
    }
  }
}

// The part of a read that other cores needn't wait for.
pub type PendingRead { size: Size, from: Extent? }

// One whose bytes are already in their buffer.
pub fn PendingRead.done(size: Size) -> PendingRead { PendingRead { size, from: none } }

// Takes the buffer that the read was started with, and returns how many bytes it now has. That's 0
// only at the end.
pub fn PendingRead.finish(self, edit into: [u8]) -> Size {
  from = @from else return @size
  size = from.file.read(from.start, edit into[..@size]) catch why {
    fail io.Error { path: from.name, reason: why }
  }

  // This is what an `io.Reader` says of a file that has become shorter.
  if size < @size { fail io.Error { path: from.name, reason: :busy } }
  @size
}
