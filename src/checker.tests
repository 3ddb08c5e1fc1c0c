import random
import ./plain_csv

type Verdict = accepted | unclosed(Int) | followed(Int) | short(Int)

// The checker is given `step` bytes at a time.
fn verdict(text: Str, needed: FieldNumber = 1, step: Size = 1000) -> Verdict {
  var checker = Checker.new(:csv(','), needed)
  {
    for piece in text.bytes.chunks(step) { checker.check(piece) }
    checker.check_end()
  } catch e {
    return match e {
      BadQuote(bad) => if bad.is_closed { :followed(bad.line) } else { :unclosed(bad.line) }
      MissingField(missing) => :short(missing.line)
    }
  }

  :accepted
}

expect verdict("\"a\",\"b\"\"\"\r\n5\" nail,\"\"\n\"c\",\"d\"", needed: 2) == :accepted
expect verdict("", needed: 2) == :accepted
expect verdict("\"a\nb\"\n\"c\nd\"\"\n") == :unclosed(3)
expect verdict("a\n\"b\n\" ,c\n") == :followed(2)
expect verdict("\"a\"\r,b\n") == :followed(1)
expect verdict("\"a\"\r") == :followed(1)
expect verdict("a,\"\n\"\n\"b,c\"", needed: 2) == :short(3)
expect verdict("a\n\"b\"c\n", needed: 2) == :short(1)

fn plain_verdict(text: Str, needed: Int) -> Verdict {
  parsed = plain_csv.parse(text)
  if parsed.rows.first_where(row => row.values.size < needed) is some(row) {
    return :short(row.line)
  }

  (line, is_closed) = parsed.fault else return :accepted
  if is_closed { :followed(line) } else { :unclosed(line) }
}

test "every short text gets the plain reader's verdict, at each place around a block's end" {
  set_time_limit(120s)
  before = "{"x".repeat(each(55..63))},\n"
  for number in 0..6.pow(5) {
    text = before
      + List.filled_by(5, at => ["\"", ",", "\n", "\r", "a", ""][number / 6.pow(at) % 6]).join("")
    expect verdict(text, needed: 2) == plain_verdict(text, 2)
  }
}

test "a damaged or cut table gets the plain reader's verdict, however it's divided" (
  seed: u64,
  step: u8,
) {
  var rng = random.new(seed)
  rows = List.filled_by(20, _ => List.filled_by(3, _ => plain_csv.any_value(12, edit rng)))
  table = rows.map(values => plain_csv.row_of(values, edit rng)).join("")
  expect verdict(table, 3, Int(step) + 1) == :accepted

  at = rng.below(table.size)
  for text in [Text(table[..at]), "{table[..at]}{each("", "\"", "\n", "\r")}{table[at + 1..]}"] {
    expect verdict(text, 3, Int(step) + 1) == plain_verdict(text, 3)
  }
}
