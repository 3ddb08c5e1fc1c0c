// Why finding quotes a block at a time agrees with reading a byte at a time.
part of quotes

// The quoting that the masks give after the first `count` bytes of their block.
spec fn state_after(first: Quoting, quoted: u64, bare: u64, count: Int) -> Quoting {
  if count <= 0 { return first }
  if has_bit(quoted, count - 1) {
    :quoted
  } else if has_bit(bare, count - 1) {
    :bare
  } else {
    :ready
  }
}

// What `Quoting.after` does, for 64 bytes at once.
spec fn takes_steps(quotes: u64, breaks: u64, first: Quoting, quoted: u64, bare: u64) -> Bool {
  was_quoted = (quoted <<% 1) | u64(first is :quoted)
  was_bare = (bare <<% 1) | u64(first is :bare)
  quoted == (was_quoted & ~quotes) | (~was_quoted & ~was_bare & quotes)
    and bare == ~was_quoted & ~breaks & (was_bare | ~quotes)
}

// Bytes may be read in two pieces.
pub proof fn divides(format: Format, first: Quoting, bytes: [u8], at: Int) {
  require 0 <= at <= bytes.size

  middle = format.after(first, bytes[..at])
  claim format.after(first, bytes) == format.after(middle, bytes[at..])
  claim format.blanked_from(first, bytes)[..at] == format.blanked_from(first, bytes[..at])
  claim format.blanked_from(first, bytes)[at..] == format.blanked_from(middle, bytes[at..])

  if at < bytes.size { divides(format, first, bytes[..bytes.size - 1], at) }
}

pub proof fn blanked_byte(format: Format, first: Quoting, bytes: [u8], at: Int) {
  require 0 <= at < bytes.size

  is_quoted = format is :csv(_) and format.after(first, bytes[..at + 1]) is :quoted
  claim format.blanked_from(first, bytes)[at] == if is_quoted { u8('"') } else { bytes[at] }
}

// What follows a newline outside quotes doesn't depend on what came before.
pub proof fn starts_afresh(format: Format, first: Quoting, bytes: [u8], at: Int) {
  require 0 <= at <= bytes.size
  require if at == 0 { first is :ready } else { format.blanked_from(first, bytes)[at - 1] == '\n' }
  claim format.blanked_from(first, bytes)[at..] == format.blanked(bytes[at..])

  divides(format, first, bytes, at)
}

// The mask has a bit for each `wanted` byte among the 64 from `at`.
pub spec fn marks(mask: u64, bytes: [u8], at: Int, wanted: u8) -> Bool {
  at >= 0 and every k in 0..64 {
    has_bit(mask, k) == (at + k < bytes.size and bytes[at + k] == wanted)
  }
}

spec fn marks_quoted(mask: u64, format: Format, first: Quoting, block: [u8]) -> Bool {
  every k in 0..block.size {
    has_bit(mask, k) == (format.after(first, block[..k + 1]) is :quoted)
  }
}

proof fn marks_unquoted(
  found: u64,
  quoted: u64,
  format: Format,
  first: Quoting,
  bytes: [u8],
  at: Int,
  wanted: u8,
) {
  require format is :csv(_), wanted != '"', 0 <= at < bytes.size, marks(found, bytes, at, wanted)

  end = min(at + 64, bytes.size)
  middle = format.after(first, bytes[..at])

  require marks_quoted(quoted, format, middle, bytes[at..end])

  claim marks(found & ~quoted, format.blanked_from(first, bytes), at, wanted)
  claim format.after(middle, bytes[at..end]) == format.after(first, bytes[..end])

  prove every k in 0..end - at {
    format.blanked_from(first, bytes)[at + k]
      == if has_bit(quoted, k) { u8('"') } else { bytes[at + k] }
  } by {
    blanked_byte(format, first, bytes, at + k)
    divides(format, first, bytes[..at + k + 1], at)
  }
}
