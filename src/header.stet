// What comes before a table's records, and begins each file of its output: a byte-order mark, and a
// record that names the columns. It may lack either or both.
import io
import system
import tasks
import ./checker { Checker }
import ./field { FieldNumber }
import ./lines
import ./quotes { Format, Quoting }
import ./record { Partial, max_piece }
import ./shelf { Stopped }
import ./source { Source, byte_order_mark }

// How much of it is read at a time.
const read_step = 16 * 1024

// `lines` is how many lines of the input come before its records.
pub type Header { has_mark: Bool = false, names: Partial, pub readonly lines: Size = 0 }

pub fn Header.empty() -> Header { Header { names: Partial.new(0) } }

// Takes any mark from the start of `source`, and then its first record if it `has_names`. A long
// one is stored in `temp_folder`.
pub fn Header.read(
  edit source: Source,
  has_names: Bool,
  format: Format,
  temp_folder: Path,
) -> Header {
  has_mark = source.has_byte_order_mark()
  if has_mark { source.skip(byte_order_mark.size) }
  if not has_names { return Header { ..Header.empty(), has_mark } }

  var names = Partial.new(max_piece), buffer = List.filled(read_step, u8(0))
  var checker = Checker.new(format), line_count: Size = 0
  loop {
    // It may be as long as any file, and nothing else here would notice a signal.
    if not tasks.yield_now() { fail Stopped {} }

    size = source.peek(edit buffer)
    if size == 0 {
      checker.check_end()
      if names.size > 0 { names.add("\n", temp_folder) }
      break
    }

    end = lines.find_end(buffer[..size], format, checker.quoting)
    piece = buffer[..min(end + 1, size)]
    checker.check(piece)
    line_count += piece.count(byte => byte == '\n')
    names.add(piece, temp_folder)
    source.skip(piece.size)
    if end < size { break }
  }

  Header { has_mark, names, lines: line_count }
}

pub fn Header.write<E>(self, add: fn([u8]) fails E | io.Error) {
  if @has_mark { add(byte_order_mark) }
  if @names.size > 0 { @names.record().each_piece(add) }
}

// The header doesn't have just one column with this name.
pub type BadName = missing(Text) | repeated(Text)

pub BadName is Shown {
  fn text(self) -> LogLine {
    match self {
      :missing(name) => "the header has no column named {as_typed(name)} (see --separator)"
      :repeated(name) => "the header has more than one column named {as_typed(name)}"
    }
  }
}

// A log would escape the name's quotes, and cut a long one short.
fn as_typed(name: Str) -> LogLine { "`{system.unquoted_line(name)}`" }

// Returns the number of the column with this name, which is as the command line gave it.
pub fn Header.find_column(self, name: Str, format: Format, separator: u8) -> FieldNumber {
  wanted = system.raw_name_bytes(name)
  var found: FieldNumber? = none, number = 1

  // Even without a CR, a value that's cut to this size is too long to match.
  @each_value(format, separator, wanted.size + 2, value => {
    if value == wanted and replace(edit found, number) is not none { fail BadName.repeated(name) }
    number += 1
  })

  found else fail BadName.missing(name)
}

// Calls `f` with each field's value, of which it keeps at most `limit` bytes.
fn Header.each_value<E>(
  self,
  format: Format,
  separator: u8,
  limit: Size,
  f: fn([u8]) fails E | io.Error | Stopped,
) {
  var value = List<u8>(), quoting = Quoting.ready, previous = separator
  value.reserve_exact(limit)
  @names.record().each_piece(piece => {
    if not tasks.yield_now() { fail Stopped {} }

    for byte in piece {
      was_quoted = quoting is :quoted
      if format is :csv(_) { quoting = quoting.after(byte, separator) }

      // A quote that opens or closes is left out, but the second of `""` is kept.
      is_left_out = was_quoted != (quoting is :quoted) and (was_quoted or previous != '"')
      if not was_quoted and (byte == separator or byte == '\n') {
        if byte == '\n' and previous == '\r' { _ = value.pop() }
        f(value)
        value.clear()
      } else if not is_left_out and value.size < limit {
        value.push(byte)
      }

      previous = byte
    }
  })
}
