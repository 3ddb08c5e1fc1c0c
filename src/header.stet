// What comes before a table's records, and begins each file of its output: a byte-order mark, and a
// record that names the columns. It may lack either or both.
import io
import sha256 { Sha256 }
import system
import ./checker { Checker }
import ./field { FieldNumber }
import ./ledger { Ledger }
import ./lines
import ./origin { Origin }
import ./quotes { Format, Quoting }
import ./record { Partial, max_piece }
import ./shelf

// How much of it is read at a time.
pub const read_step = 16 * 1024

pub type Header { has_mark: Bool, names: Partial }

pub fn Header.without_names(has_mark: Bool = false) -> Header {
  Header { has_mark, names: Partial.new(0) }
}

// Takes its names from the start of an input, which follows any mark. Long ones are stored in
// `temp_folder`.
pub fn Header.read(
  edit origin: Origin,
  has_mark: Bool,
  format: Format,
  temp_folder: Path,
) -> Header {
  var names = Partial.new(max_piece)
  take_names(edit origin, format, piece => names.add(piece, temp_folder))
  Header { has_mark, names }
}

pub const byte_order_mark = "\u{feff}"

// Takes UTF-8's byte-order mark from the start of an input, and returns whether there was one.
pub fn skip_mark(edit origin: Origin) -> Bool {
  var first = List.filled(byte_order_mark.size, u8(0))
  size = origin.peek(edit first)
  has_mark = first[..size] == byte_order_mark.bytes
  if has_mark { origin.skip(size) }
  has_mark
}

// Passes the next record to `f` in pieces, with a newline even if it lacks one.
fn take_names<E>(edit origin: Origin, format: Format, f: fn([u8]) fails E | io.Error) {
  if origin.is_at_end() { return }

  var buffer = List.filled(read_step, u8(0)), checker = Checker.new(format), line_count: Size = 0
  loop {
    shelf.stop_if_canceled()
    size = origin.peek(edit buffer)
    if size == 0 {
      checker.check_end()
      f("\n")
      break
    }

    end = lines.find_end(buffer[..size], format, checker.quoting)
    piece = buffer[..min(end + 1, size)]
    checker.check(piece)
    line_count += piece.count(byte => byte == '\n')
    f(piece)
    origin.skip(piece.size)
    if end < size { break }
  }

  Ledger.add_header(line_count)
}

pub fn Header.write<E>(self, add: fn([u8]) fails E | io.Error) {
  if @has_mark { add(byte_order_mark) }
  if @names.size > 0 { @names.record().each_piece(add) }
}

// Passes its names' record to `f` in pieces. That may be as long as any file, so a signal stops it.
pub fn Header.each_piece<E>(self, f: fn([u8]) fails E | io.Error) {
  @names.record().each_piece(piece => {
    shelf.stop_if_canceled()
    f(piece)
  })
}

// The header doesn't have just one column with this name.
pub type BadName = missing(Text) | repeated(Text)

pub BadName is Shown {
  fn text(self) -> LogLine {
    match self {
      :missing(name) => "the header has no column named {as_typed(name)} (see --separator)"
      :repeated(name) => "the header has more than one column named {as_typed(name)}"
    }
  }
}

// A log would escape the name's quotes, and cut a long one short.
fn as_typed(name: Str) -> LogLine { "`{system.unquoted_line(name)}`" }

// Returns the number of the column with this name, which is as the command line gave it.
pub fn Header.find_column(self, name: Str, format: Format) -> FieldNumber {
  wanted = system.raw_name_bytes(name)
  var found: FieldNumber? = none, number = 1

  // Even without a CR, a value that's cut to this size is too long to match.
  @each_value(format, wanted.size + 2, value => {
    if value == wanted and replace(edit found, number) is not none { fail BadName.repeated(name) }
    number += 1
  })

  found else fail BadName.missing(name)
}

// Calls `f` with each field's value, of which it keeps at most `limit` bytes.
fn Header.each_value<E>(self, format: Format, limit: Size, f: fn([u8]) fails E | io.Error) {
  var value = List<u8>(), cursor = Cursor { format }
  value.reserve_exact(limit)
  @each_piece(piece => {
    for byte in piece {
      role = cursor.step(byte)
      if role is :value and value.size < limit { value.push(byte) }
      if role is :end_of_cr_lf { _ = value.pop() }
      if role is :separator | :newline | :end_of_cr_lf {
        f(value)
        value.clear()
      }
    }
  })
}

// Goes through a header a byte at a time.
data Cursor { format: Format, quoting: Quoting = :ready, previous: u8? = none }

// The CR of a CR LF is taken for part of a value, until its LF comes.
type Role = value | quote | separator | newline | end_of_cr_lf

fn Cursor.step(edit self, byte: u8) -> Role {
  (was_quoted, previous) = (@quoting is :quoted, replace(edit @previous, byte))
  if @format is :csv(separator) { @quoting = @quoting.after(byte, separator) }
  if not was_quoted and byte == '\n' {
    return if previous == '\r' { :end_of_cr_lf } else { :newline }
  }

  if not was_quoted and byte == @format.separator() { return :separator }

  // A quote that opens or closes is left out, but the second of `""` is kept.
  is_left_out = was_quoted != (@quoting is :quoted) and (was_quoted or previous != '"')
  if is_left_out { :quote } else { :value }
}

// A digest of a header's names, whatever their quotes and its line ending. Headers are compared by
// these, so that a later one needn't be stored, however long it is.
type Digester { cursor: Cursor, hash: Sha256 = Sha256.new(), spelled: List<u8> = [] }

fn Digester.new(format: Format) -> Digester {
  // A plain header has no quotes, so it isn't divided, even if its separator is a CR.
  Digester { cursor: Cursor { format: if format is :csv(_) { format } else { :lines('\n') } } }
}

fn Digester.add(edit self, piece: [u8]) {
  for part in piece.chunks(256) {
    for byte in part {
      // The first of each pair says whether the second is in a name. Every ending counts as CR LF.
      match @cursor.step(byte) {
        :value => @spelled.extend([1, byte])
        :separator => @spelled.extend([0, byte])
        :newline => @spelled.extend([1, '\r'])
        :quote | :end_of_cr_lf => {}
      }
    }

    @hash.add(@spelled)
    @spelled.clear()
  }
}

pub type Digest = [u8; 32]

// It's none if there are no names.
pub fn Header.digest(self, format: Format) -> Digest? {
  if @names.size == 0 { return none }

  var digester = Digester.new(format)
  @each_piece(piece => digester.add(piece))
  digester.hash.digest()
}

// Takes a later input's names from its start, and returns their digest.
pub fn skip_names(edit origin: Origin, format: Format) -> Digest {
  var digester = Digester.new(format)
  take_names(edit origin, format, piece => digester.add(piece))
  digester.hash.digest()
}
