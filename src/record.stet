// One record on its way to a pile, which may be too long to hold in memory.
import io
import ./temp

// Either way it ends with its newline. A stored record is at the start of a temporary file.
pub type Record = held([u8]) | stored(file: read io.File, size: Size)

// The most of a stored record that's read at a time.
pub const max_piece = 64 * 1024

// Passes the record's bytes to `f`, in one piece or several.
pub inline fn Record.each_piece<E>(self, f: fn([u8]) fails E | io.Error) {
  match self {
    :held(bytes) => f(bytes)
    :stored(_, size) => for at in 0..size by max_piece { f(@read(at, min(at + max_piece, size))) }
  }
}

// Returns a copy of some of the record's bytes.
pub fn Record.read(self, start: Size, end: Size) -> List<u8> {
  require start <= end <= start + max_piece

  // The allocator keeps some memory for each size that it's asked for, so this asks for only one.
  var piece = List<u8>()
  piece.reserve_exact(max_piece)
  match self {
    :held(bytes) => piece.extend(bytes[start..end])
    :stored(file, _) => {
      piece.grow_to(end - start, 0)
      if file.read_at(start, edit piece) < piece.size { fail file.error(:changed) }
    }
  }

  piece
}

// A file that has held no more than this is kept for the next long record.
const max_kept_file = 1 << 20

// A record that arrives in pieces. It's stored once it has more than `window` bytes.
pub type Partial {
  pub readonly window: Size,
  held: List<u8>,
  file: io.File? = none,
  pub readonly size: Size = 0,
}
  claim @held.size <= @window and (@size > @window or @held.size == @size)

// Its bytes, unless it's stored.
pub spec fn Partial.bytes(self) -> [u8]? {
  if @size <= @window { @held } else { none }
}

pub spec fn Partial.has_added(self, before: Partial, piece: [u8]) -> Bool {
  @size == before.size + piece.size
    and if @bytes() is some(now) { before.bytes() is some(was) and now == was + piece }
}

pub fn Partial.new(window: Size) -> Partial {
  var held = List<u8>()
  held.reserve_exact(window)
  Partial { window, held }
}

pub fn Partial.add(edit self, piece: [u8], temp_folder: Path) {
  claim @window == old @window
  claim if succeeds { @has_added(old self, piece) }

  // A stored record's file gets what was held, and then each piece at its place.
  claim before io.File.write_at(_, at, bytes) {
    (at == 0 and (old self).bytes() == bytes) or (at == old @size and bytes == piece)
  }

  claim if succeeds and @bytes() is none {
    io.File.write_at.calls.size == if (old self).bytes() is none { 1 } else { 2 }
  }

  if @size + piece.size <= @window {
    @held.extend(piece)
  } else {
    file = @file.take() else temp.create(temp_folder)
    if @size <= @window { file.write_at(0, @held) }
    file.write_at(@size, piece)
    @file = file
  }

  @size += piece.size
}

pub fn Partial.clear(edit self) {
  if @size > max_kept_file { @file = none }
  @held.clear()
  @size = 0
}

pub fn Partial.record(self) -> Record {
  if @size > @window and @file is some(file) { :stored(file, @size) } else { :held(@held) }
}
