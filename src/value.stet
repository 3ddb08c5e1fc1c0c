// A field's value, which in CSV leaves out its outer quotes and has one quote for each `""`.
import ./quotes { Format, CsvSeparator }

// `text` is what's between the outer quotes, if the field has them. Nothing is copied, since a
// field may take most of the budget.
pub data Value { text: [u8], is_quoted: Bool }

pub inline fn Value.of(field: [u8], format: Format) -> Value {
  claim result.bytes() == value_of(field, format)

  is_quoted = format is :csv(_) and field.size >= 2 and field[0] == '"'
  Value { text: if is_quoted { field[1..field.size - 1] } else { field }, is_quoted }
}

pub spec fn value_of(field: [u8], format: Format) -> [u8] {
  is_quoted = format is :csv(_) and field.size >= 2 and field[0] == '"'
  if is_quoted { undoubled(field[1..field.size - 1]) } else { field }
}

pub spec fn Value.bytes(self) -> [u8] {
  if @is_quoted { undoubled(@text) } else { @text }
}

spec fn undoubled(text: [u8]) -> [u8] {
  first = text.first() else return []
  [first] + undoubled(text[if first == '"' and text.size >= 2 { 2 } else { 1 }..])
}

// What a program that writes CSV puts between a value's quotes.
spec fn doubled(bytes: [u8]) -> [u8] {
  first = bytes.first() else return []
  (if first == '"' { [first, first] } else { [first] }) + doubled(bytes[1..])
}

// Any value that's written in quotes is read back, and nothing in it ends its field or its record.
pub proof fn quoting_is_safe(bytes: [u8], separator: CsvSeparator) {
  (field, format) = (['"'] + doubled(bytes) + ['"'], Format.csv(separator))
  claim value_of(field, format) == bytes
  claim every byte in format.blanked(field) { byte == '"' }
  claim format.after(:ready, field) is :ready

  stays_quoted(bytes, separator)
  opened = field[..field.size - 1]
  quotes.divides(format, :ready, opened, 1)
}

proof fn stays_quoted(bytes: [u8], separator: CsvSeparator) {
  (text, format) = (doubled(bytes), Format.csv(separator))
  claim format.after(:quoted, text) is :quoted
  claim every byte in format.blanked_from(:quoted, text) { byte == '"' }

  if bytes.size > 0 {
    size = if bytes[0] == '"' { 2 } else { 1 }
    stays_quoted(bytes[1..], separator)
    prove format.after(:quoted, text[..size]) is :quoted

    quotes.divides(format, :quoted, text, size)
  }
}

// Only a quote is ever left out, and never the last of them.
pub proof fn keeps_quotes(value: Value) {
  claim value.bytes().has('"') == value.text.has('"')
  claim value.text.has('"') or value.bytes() == value.text

  undoubled_quotes(value.text)
}

proof fn undoubled_quotes(text: [u8]) {
  claim undoubled(text).has('"') == text.has('"')
  claim text.has('"') or undoubled(text) == text

  if text.size > 0 { undoubled_quotes(text[1..]) }
}

// Unless it is, its bytes are its text.
pub inline fn Value.is_escaped(self) -> Bool { @is_quoted and @text.has('"') }

// Removes its first byte.
pub inline fn Value.next(edit self) -> u8? {
  claim @is_quoted == old @is_quoted
  claim (old self).bytes() == if result is some(byte) { [byte] + @bytes() } else { [] }

  first = try @text.first()
  @text = @text[if @is_quoted and first == '"' and @text.size >= 2 { 2 } else { 1 }..]
  first
}

pub inline fn are_equal(first: [u8], second: [u8], format: Format) -> Bool {
  claim result == (value_of(first, format) == value_of(second, format))

  first == second
    or (format is :csv(_) and have_same_bytes(Value.of(first, format), Value.of(second, format)))
}

fn have_same_bytes(take first: Value, take second: Value) -> Bool {
  claim result == ((old first).bytes() == (old second).bytes())

  loop {
    invariant (first.bytes() == second.bytes()) == ((old first).bytes() == (old second).bytes())

    byte = first.next()
    if byte != second.next() { return false }
    if byte is none { return true }
  }
}

expect are_equal(`"ann"`, `ann`, :csv(','))
expect are_equal(`5" nail`, `"5"" nail"`, :csv(','))
expect are_equal("", `""`, :csv(','))
expect not are_equal(`5"" nail`, `"5"" nail"`, :csv(','))
expect not are_equal(`"ann"`, `anna`, :csv(','))
expect not are_equal(`"ann"`, `ann`, :lines(','))
