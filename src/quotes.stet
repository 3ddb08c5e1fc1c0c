// Tells which bytes are inside CSV's quotes. Once those are blanked out, a table's records and
// fields are found just as plain ones are.
part proofs/quotes

import masks

pub type CsvSeparator = u8 where it != '"' and it != '\r' and it != '\n'

// How bytes are divided into records and fields. Each case has the fields' separator. In plain
// lines, quotes mean nothing.
pub type Format = lines(u8) | csv(CsvSeparator)

pub inline fn Format.separator(self) -> u8 {
  match self {
    :lines(separator) => separator
    :csv(separator) => separator
  }
}

// How far a field has got. At its start a quote opens it, and so does one just after a closing
// quote, which is how `""` is read. In a `bare` field, a quote is ordinary.
pub type Quoting = ready | bare | quoted

pub fn Quoting.after(self, byte: u8, separator: u8) -> Quoting {
  match self {
    :quoted => if byte == '"' { :ready } else { :quoted }
    :ready if byte == '"' => :quoted
    :ready | :bare => if byte == separator or byte == '\n' { :ready } else { :bare }
  }
}

pub spec fn Format.after(self, first: Quoting, bytes: [u8]) -> Quoting {
  :csv(separator) = self else return first
  last = bytes.last() else return first
  @after(first, bytes[..bytes.size - 1]).after(last, separator)
}

// The bytes, with a quote in place of each that's inside quotes.
pub spec fn Format.blanked(self, bytes: [u8]) -> [u8] { @blanked_from(:ready, bytes) }

pub spec fn Format.blanked_from(self, first: Quoting, bytes: [u8]) -> [u8] {
  opaque

  claim result.size == bytes.size
  claim if self is :lines(_) { result == bytes }

  last = bytes.last() else return []
  is_quoted = self is :csv(_) and @after(first, bytes) is :quoted
  @blanked_from(first, bytes[..bytes.size - 1]) + [if is_quoted { u8('"') } else { last }]
}

// Returns a bit for each `wanted` byte among the 64 from `at`, or as many as there are.
pub inline fn matches_at(bytes: [u8], at: Size, wanted: u8) -> u64 {
  claim marks(result, bytes, at, wanted)

  if at + 64 <= bytes.size { return masks.bitmask_x64(k => bytes[at + k] == wanted) }

  var found: u64 = 0
  for k, byte in bytes[at..] {
    if byte == wanted { found |= u64(1) << k }
  }

  found
}

// Returns a bit for each of those 64 bytes that leaves `quoting` as `:quoted`, and moves that on
// past them all. So an opening quote has its bit, and a closing one doesn't.
pub inline fn quoted_at(
  bytes: [u8],
  at: Size,
  separator: CsvSeparator,
  edit quoting: Quoting,
) -> u64 {
  require at < bytes.size

  spec block = bytes[at..min(at + 64, bytes.size)]
  claim marks_quoted(result, :csv(separator), old quoting, block)
  claim quoting == Format.csv(separator).after(old quoting, block)

  quotes = matches_at(bytes, at, '"')
  breaks = matches_at(bytes, at, separator) | matches_at(bytes, at, '\n')
  (quoted, bare) = follow(quotes, breaks, quoting)

  // Each bit follows from the one before it, just as each byte's quoting does.
  prove every k in 0..block.size {
    Format.csv(separator).after(quoting, block[..k + 1])
      == state_after(quoting, quoted, bare, k + 1)
  }

  last = u64(1) << (min(bytes.size - at, 64) - 1)
  quoting = if (quoted & last) != 0 { :quoted } else if (bare & last) != 0 { :bare } else { :ready }
  quoted
}

// Returns the bytes that leave the quoting as `:quoted`, and those that leave it as `:bare`. It
// first supposes that every quote opens or closes, and then leaves out those that would be in bare
// fields, until nothing changes. Each try is right for longer than the last.
inline fn follow(quotes: u64, breaks: u64, first: Quoting) -> (u64, u64) {
  claim takes_steps(quotes, breaks, first, result.0, result.1)

  var active = quotes
  loop {
    quoted = running_parity(active) ^ (u64(0) -% u64(first is :quoted))

    // A carry runs from each unquoted byte that's not a quote to the end of its field.
    plain = ~(breaks | quotes | quoted)
    after_bare = (~breaks +% plain +% u64(first is :bare)) ^ ~breaks ^ plain
    if active == quotes & ~after_bare { return (quoted, plain | (after_bare & ~breaks)) }
    active = quotes & ~after_bare
  }
}

// Each bit says whether an odd number are set, up to and including that one.
inline fn running_parity(bits: u64) -> u64 {
  claim result ^ (result <<% 1) == bits

  var parity = bits
  for doublings in 0..6 { parity ^= parity <<% (1 << doublings) }
  parity
}

// Does what `matches_at` does, for the bytes that are outside quotes.
pub inline fn Format.matches_at(
  self,
  bytes: [u8],
  at: Size,
  wanted: u8,
  edit quoting: Quoting,
) -> u64 {
  claim every first: Quoting {
    if at < bytes.size and wanted != '"' and old quoting == @after(first, bytes[..at]) {
      marks(result, @blanked_from(first, bytes), at, wanted)
        and quoting == @after(first, bytes[..min(at + 64, bytes.size)])
    }
  }

  claim if self is :lines(_) { marks(result, bytes, at, wanted) }

  found = matches_at(bytes, at, wanted)
  :csv(separator) = self else return found
  quoted = quoted_at(bytes, at, separator, edit quoting)
  prove every first: Quoting {
    if wanted != '"' and old quoting == @after(first, bytes[..at]) {
      marks(found & ~quoted, @blanked_from(first, bytes), at, wanted)
        and quoting == @after(first, bytes[..min(at + 64, bytes.size)])
    }
  } by {
    if wanted != '"' and old quoting == @after(first, bytes[..at]) {
      marks_unquoted(found, quoted, self, first, bytes, at, wanted)
    }
  }

  found & ~quoted
}

// Puts a quote in place of each byte that's inside quotes.
pub simd fn Format.blank(self, edit bytes: [u8], edit quoting: Quoting) {
  :csv(separator) = self else return
  for at in 0..bytes.size by 64 {
    quoted = quoted_at(bytes, at, separator, edit quoting)
    for k, edit byte in bytes[at..min(at + 64, bytes.size)] {
      byte = if ((quoted >> k) & 1) == 1 { '"' } else { byte }
    }
  }
}
