// Reads CSV slowly and plainly, by the rules in README.md. It shares no code with the program.
import random

// A row has its newline, even if the input lacked it. `line` is where it begins.
pub data Row { text: Text, values: List<Text>, line: Int }

// The rows before the first that has a bad quote. That one's line and whether it was closed follow.
pub data Parsed { rows: List<Row>, fault: (Int, Bool)? = none }

pub fn parse(text: Str) -> Parsed {
  var rows = List<Row>(), at = 0, line = 1
  while at < text.size {
    start = at
    var values = List<Text>()
    loop {
      value = read_field(text, edit at) else return Parsed { rows, fault: (line, false) }
      values.push(value)
      if not text[at..].starts_with(",") { break }
      at += 1
    }

    ending = ["\n", "\r\n", ""].first_where(ending => text[at..].starts_with(ending)) else ""
    if ending == "" and at < text.size { return Parsed { rows, fault: (line, true) } }
    at += ending.size
    row = text[start..at] + if ending == "" { "\n" } else { "" }
    rows.push(Row { text: row, values, line })
    line += row.count("\n")
  }

  Parsed { rows }
}

// Returns none if its quote is never closed.
fn read_field(text: Str, edit at: Int) -> Text? {
  var value = ""
  if not text[at..].starts_with("\"") {
    while at < text.size and text[at] is not ',' | '\n' {
      value.push(text[at])
      at += 1
    }

    return if text[at..].starts_with(",") { value } else { Text(value.trim_suffix("\r")) }
  }

  loop {
    (piece, some(rest)) = text[at + 1..].cut('"') else return none
    value.add(piece)
    at += piece.size + 2
    if not rest.starts_with("\"") { return value }
    value.push('"')
  }
}

// Up to `longest` bytes, among which are all those that mean something.
pub fn any_value(longest: Int, edit rng: random.Rng) -> Text {
  alphabet = ["ab", "a\"", "aaaaaaaaaab\",\n\r", "a\",\n\r"][rng.below(4)]
  var value = ""
  for _ in 0..rng.below(longest + 1) { value.push(alphabet[rng.below(alphabet.size)]) }
  value
}

// Writes a value as a field, with quotes if it needs them, and otherwise by chance.
pub fn spelled(value: Str, edit rng: random.Rng) -> Text {
  is_plain = not (value.starts_with("\"") or value.has(',') or value.has('\n') or value.has('\r'))
  if is_plain and rng.below(2) == 0 { value } else { "\"{value.replace("\"", "\"\"")}\"" }
}

pub fn row_of(values: [Text], edit rng: random.Rng) -> Text {
  values.map(value => spelled(value, edit rng)).join(",") + ["\n", "\r\n"][rng.below(2)]
}

test "the plain reader reads back the rows that were written" (seed: u64) {
  var rng = random.new(seed)
  table = List.filled_by(5, _ => List.filled_by(1 + rng.below(3), _ => any_value(6, edit rng)))
  text = table.map(values => row_of(values, edit rng)).join("")
  expect parse(text).rows.map(row => row.values) == table
  expect parse(text).rows.map(row => row.text).join("") == text
}
