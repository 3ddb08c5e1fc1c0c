// One record on its way to a pile, which may be too long to hold in memory.
import io

// Either way it ends with its newline. A stored record is at the start of a temporary file.
pub type Record = held([u8]) | stored(file: read io.File, size: Size)

// Passes the record's bytes to `f`, in one piece or several.
pub inline fn Record.each_piece<E>(self, f: fn([u8]) fails E | io.Error) {
  match self {
    :held(bytes) => f(bytes)
    :stored(file, size) => file.read_with(max_bytes: size, f: f)
  }
}

// Returns a copy of some of the record's bytes.
pub fn Record.read(self, start: Size, end: Size) -> List<u8> {
  require start <= end

  match self {
    :held(bytes) => copy bytes[start..end]
    :stored(file, _) => file.read_exact(start, end - start) else fail file.error(:changed)
  }
}
