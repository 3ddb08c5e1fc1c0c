// One record on its way to a pile, which may be too long to hold in memory.
import io

// Either way it ends with its newline. A stored record is all of a temporary file.
pub type Record = held([u8]) | stored(file: read io.File, size: Size)

// Passes the record's bytes to `f`, in one piece or several.
pub inline fn Record.each_piece<E>(self, f: fn([u8]) fails E | io.Error) {
  match self {
    :held(bytes) => f(bytes)
    :stored(file, _) => file.read_with(f)
  }
}
