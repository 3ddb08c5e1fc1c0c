import ./plain_csv

// It's given `step` bytes at a time. A bad quote has a refusal of its own.
fn is_refused(text: Str, format: Format, step: Size) -> Bool {
  var first = FirstRecord.new(format)
  {
    for piece in text.bytes.chunks(step) {
      if first.check(piece) { return false }
    }

    is_done = first.check([])
    expect is_done
  } catch e {
    return e is OneField(_)
  }

  false
}

fn should_be_refused(text: Str, format: Format) -> Bool {
  fields = if format is :lines(_) {
    text.cut('\n').0.split('\t').map(field => Text(field))
  } else {
    plain_csv.parse(text).rows.first()?.values else []
  }

  fields.size == 1 and [",", ";", "\t", " ", "|"].any(usual => fields[0].contains(usual))
}

test "every short text is judged by its first record's fields, however it's divided" {
  (format, step) = (each(Format.lines('\t'), Format.csv(',')), each(1, 2, 100))
  symbols = ["\"", ",", "\t", "\n", "\r", "a", ";", ""]
  for number in 0..8.pow(5) {
    text = List.filled_by(5, at => symbols[number / 8.pow(at) % 8]).join("")
    expect is_refused(text, format, step) == should_be_refused(text, format)
  }
}

test "only the usual separators make a first record seem divided" {
  text = "a{Char(u8(each(0..128)))}b\n"
  expect is_refused(text, :lines('\t'), 100) == should_be_refused(text, :lines('\t'))
}
