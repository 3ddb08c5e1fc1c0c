// What comes before a table's records, and begins each file of its output: a byte-order mark, and a
// record that names the columns. It may lack either or both.
import io
import sha256 { Sha256 }
import system
import tasks
import ./checker { BadQuote, Checker }
import ./field { FieldNumber, MissingField }
import ./first_record { FirstRecord }
import ./ledger { Ledger }
import ./lines
import ./origin { Origin }
import ./quotes { Format, Quoting }
import ./record { Partial, max_piece }
import ./shelf { Stopped }
import ./source { Source }

// How much of it is read at a time.
const read_step = 16 * 1024

pub type Header { has_mark: Bool = false, names: Partial }

pub fn Header.empty() -> Header { Header { names: Partial.new(0) } }

// Takes any mark from the start of `source`, and then its first record if it `has_names`. A long
// one is stored in `temp_folder`. Inputs that have no record are passed over.
pub fn Header.read(
  edit source: Source,
  has_names: Bool,
  format: Format,
  temp_folder: Path,
) -> Header {
  var has_mark = skip_mark(edit source.origin)
  while source.origin.is_at_end() and source.open_next() {
    if skip_mark(edit source.origin) { has_mark = true }
  }

  if not has_names { return Header { ..Header.empty(), has_mark } }

  var names = Partial.new(max_piece)
  take_names(edit source.origin, format, piece => names.add(piece, temp_folder))
  Header { has_mark, names }
}

const byte_order_mark = "\u{feff}"

// Takes UTF-8's byte-order mark from the start of an input, and returns whether there was one.
fn skip_mark(edit origin: Origin) -> Bool {
  var first = List.filled(byte_order_mark.size, u8(0))
  size = origin.peek(edit first)
  has_mark = first[..size] == byte_order_mark.bytes
  if has_mark { origin.skip(size) }
  has_mark
}

// Passes the next record to `f` in pieces, with a newline even if it lacks one.
fn take_names<E>(
  edit origin: Origin,
  format: Format,
  f: fn([u8]) fails E | io.Error | BadQuote | MissingField | Stopped,
) {
  if origin.is_at_end() { return }

  var buffer = List.filled(read_step, u8(0)), checker = Checker.new(format), line_count: Size = 0
  loop {
    // It may be as long as any file, and nothing else here would notice a signal.
    if not tasks.yield_now() { fail Stopped {} }

    size = origin.peek(edit buffer)
    if size == 0 {
      checker.check_end()
      f("\n")
      break
    }

    end = lines.find_end(buffer[..size], format, checker.quoting)
    piece = buffer[..min(end + 1, size)]
    checker.check(piece)
    line_count += piece.count(byte => byte == '\n')
    f(piece)
    origin.skip(piece.size)
    if end < size { break }
  }

  Ledger.add_header(line_count)
}

pub fn Header.write<E>(self, add: fn([u8]) fails E | io.Error) {
  if @has_mark { add(byte_order_mark) }
  if @names.size > 0 { @names.record().each_piece(add) }
}

// Refuses one that seems to have another separator than the default.
pub fn Header.check_separator(self, format: Format) {
  var first = FirstRecord.new(format), has_passed = false
  @names.record().each_piece(piece => {
    if not tasks.yield_now() { fail Stopped {} }
    has_passed = has_passed or first.check(piece)
  })
}

// The header doesn't have just one column with this name.
pub type BadName = missing(Text) | repeated(Text)

pub BadName is Shown {
  fn text(self) -> LogLine {
    match self {
      :missing(name) => "the header has no column named {as_typed(name)} (see --separator)"
      :repeated(name) => "the header has more than one column named {as_typed(name)}"
    }
  }
}

// A log would escape the name's quotes, and cut a long one short.
fn as_typed(name: Str) -> LogLine { "`{system.unquoted_line(name)}`" }

// Returns the number of the column with this name, which is as the command line gave it.
pub fn Header.find_column(self, name: Str, format: Format) -> FieldNumber {
  wanted = system.raw_name_bytes(name)
  var found: FieldNumber? = none, number = 1

  // Even without a CR, a value that's cut to this size is too long to match.
  @each_value(format, wanted.size + 2, value => {
    if value == wanted and replace(edit found, number) is not none { fail BadName.repeated(name) }
    number += 1
  })

  found else fail BadName.missing(name)
}

// Calls `f` with each field's value, of which it keeps at most `limit` bytes.
fn Header.each_value<E>(
  self,
  format: Format,
  limit: Size,
  f: fn([u8]) fails E | io.Error | Stopped,
) {
  var value = List<u8>(), cursor = Cursor { format }
  value.reserve_exact(limit)
  @names.record().each_piece(piece => {
    if not tasks.yield_now() { fail Stopped {} }

    for byte in piece {
      role = cursor.step(byte)
      if role is :value and value.size < limit { value.push(byte) }
      if role is :end_of_cr_lf { _ = value.pop() }
      if role is :separator | :newline | :end_of_cr_lf {
        f(value)
        value.clear()
      }
    }
  })
}

// Goes through a header a byte at a time.
data Cursor { format: Format, quoting: Quoting = :ready, previous: u8? = none }

// The CR of a CR LF is taken for part of a value, until its LF comes.
type Role = value | quote | separator | newline | end_of_cr_lf

fn Cursor.step(edit self, byte: u8) -> Role {
  (was_quoted, previous) = (@quoting is :quoted, replace(edit @previous, byte))
  if @format is :csv(separator) { @quoting = @quoting.after(byte, separator) }
  if not was_quoted and byte == '\n' {
    return if previous == '\r' { :end_of_cr_lf } else { :newline }
  }

  if not was_quoted and byte == @format.separator() { return :separator }

  // A quote that opens or closes is left out, but the second of `""` is kept.
  is_left_out = was_quoted != (@quoting is :quoted) and (was_quoted or previous != '"')
  if is_left_out { :quote } else { :value }
}

// A digest of a header's names, whatever their quotes and its line ending. Headers are compared by
// these, so that a later one needn't be stored, however long it is.
type Digester { cursor: Cursor, hash: Sha256 = Sha256.new(), spelled: List<u8> = [] }

fn Digester.new(format: Format) -> Digester {
  // A plain header has no quotes, so it isn't divided, even if its separator is a CR.
  Digester { cursor: Cursor { format: if format is :csv(_) { format } else { :lines('\n') } } }
}

fn Digester.add(edit self, piece: [u8]) {
  for part in piece.chunks(256) {
    for byte in part {
      // The first of each pair says whether the second is in a name. Every ending counts as CR LF.
      match @cursor.step(byte) {
        :value => @spelled.extend([1, byte])
        :separator => @spelled.extend([0, byte])
        :newline => @spelled.extend([1, '\r'])
        :quote | :end_of_cr_lf => {}
      }
    }

    @hash.add(@spelled)
    @spelled.clear()
  }
}

// What an input may have before its records.
pub type Top =
  | nothing  // A mark is part of the first record.
  | no_mark  // It would be part of the first key too, so it's refused.
  | mark
  | names([u8; 32])  // Any mark, and a header with this digest.

// What later inputs have, if they're tables like the one that has this header.
pub fn Header.top(self, format: Format) -> Top {
  if @names.size == 0 { return :mark }

  var digester = Digester.new(format)
  @names.record().each_piece(piece => {
    if not tasks.yield_now() { fail Stopped {} }
    digester.add(piece)
  })

  :names(digester.hash.digest())
}

// Takes it from the start of the input that `origin` has just opened.
pub fn Top.skip(self, edit origin: Origin, format: Format) {
  // Leaving it out of the first key would change the orders that seeds have given.
  if self is :no_mark and skip_mark(edit origin) { fail BadTop.mark_in_key }
  if self is :mark | :names(_) { _ = skip_mark(edit origin) }
  :names(wanted) = self else return
  if origin.is_at_end() { return }

  var digester = Digester.new(format)
  take_names(edit origin, format, piece => digester.add(piece)) catch BadQuote(bad) {
    fail BadTop.bad_quote(bad)
  }

  if digester.hash.digest() != wanted { fail BadTop.other_names }
}

// Why the input that was opened last is refused.
pub type BadTop = mark_in_key | bad_quote(BadQuote) | other_names | one_field

pub BadTop is Shown {
  fn text(self) -> LogLine {
    harm: Literal = "would part the first record from its group"
    remedy: Literal = "to remove it, pass the input through `tail -c +4`"
    usual: Literal = "a comma, semicolon, tab, space or |"
    advice: Literal = "to say what divides its fields, give --csv or --separator"
    match self {
      :mark_in_key => "the input begins with a byte-order mark, which {harm} ({remedy})"
      :bad_quote(bad) => bad.text()
      :other_names => "its header doesn't name the same columns as the first, in that order"
      :one_field => "the first record is all one field, though it has {usual} ({advice})"
    }
  }
}
