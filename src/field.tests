import io
import random
import system { FakeDisk }
import ./plain_csv

with Fs, Disk, FileInfo, FileControl = FakeDisk.new()

const salt = [u8(7); 16]

fn file_of(name: Str, text: Str) -> io.File {
  io.save("./{name}", text)
  io.open("./{name}")
}

fn key_of(record: Str, number: FieldNumber) -> Str? {
  key = try Field { number, format: :lines(',') }.find(record)
  record[key.start..key.end]
}

expect key_of("a,b,c\n", 1) == "a"
expect key_of("a,b,c\n", 2) == "b"
expect key_of("a,b,c\r\n", 3) == "c"
expect key_of("a,b,c\n", 4) is none
expect key_of("a,,c\n", 2) == ""
expect key_of("a,\n", 2) == ""
expect key_of("\n", 1) == ""
expect key_of("a\r,b\n", 1) == "a\r"
expect key_of("a\n", Int.max_value()) is none

table Symbol | text: Str {
  letter     | "a"
  other      | "b"
  comma      | ","
  cr         | "\r"
}

type SmallNumber = Int where 1 <= it <= 4

test "a key is what splitting gives, whether its record is held or stored" (
  symbols: List<Symbol>,
  number: SmallNumber,
) {
  line = symbols.map(symbol => symbol.text).join("")
  record = "{line}\n"
  expect key_of(record, number) == line.trim_suffix("\r").split(',').get(number - 1)

  field = Field { number, format: :lines(',') }
  file = file_of("record", record)
  expect field.find_in(:stored(file, record.size)) == field.find(record)
  if field.find(record) is some(key) {
    expect field.hash(:stored(file, record.size), key, salt) == field.hash(:held(record), key, salt)
  }
}

type Symbols = List<Symbol> where it.size <= 8

test "a stored record's fields are found as a held one's are, wherever its blocks end" (
  first: Symbols,
  second: Symbols,
  filler: Symbol,
  shift: SmallNumber,
) {
  (early, late) = (first.map(symbol => symbol.text), second.map(symbol => symbol.text))
  opening = filler.text.repeat(key_block_size - shift)
  line = "{opening}{early.join("")}{"x".repeat(key_block_size - early.size)}{late.join("")}"
  record = "{line}\n"
  file = file_of("record", record)
  fields = line.count(",") + 1
  for number in max(fields - 20, 1)..=fields + 1 {
    field = Field { number, format: :lines(',') }
    expect field.find_in(:stored(file, record.size)) == field.find(record)
  }
}

test "a key is found among other records just as it is alone" (
  symbols: List<Symbol>,
  padding: u8,
  number: SmallNumber,
  separator: Symbol,
  following: u8,
) {
  record = "{"x".repeat(padding % 70)}{symbols.map(symbol => symbol.text).join("")}\n"
  field = Field { number, format: :lines(separator.text[0]) }
  bytes = ",\r\n{record}{",a\n".repeat(following % 40)}"
  expect field.find_among(bytes, Span { start: 3, end: u32(3 + record.size) })
    == field.find(record).map(key => Span { start: u32(3 + key.start), end: u32(3 + key.end) })
}

test "a long key is found, hashed and compared to its last byte" {
  size = each(
    key_block_size - 1,
    key_block_size,
    key_block_size + 1,
    2 * key_block_size,
    2 * key_block_size + 1,
  )
  field = Field { number: 2, format: :lines(',') }
  key = "k".repeat(size)
  text = "{"x".repeat(size)},{key},y\n"
  file = file_of("record", text)
  stored: Record = :stored(file, text.size)
  place = Place { start: size + 1, end: 2 * size + 1 }
  expect field.find_in(stored) == place

  for (other_key, is_same) in [(key, true), ("{key[1..]}j", false), ("{key}k", false)] {
    other = ",{other_key}\n"
    other_place = Place { start: 1, end: 1 + other_key.size }
    expect field.are_equal(stored, place, :held(other), other_place) == is_same
    expect (field.hash(stored, place, salt) == field.hash(:held(other), other_place, salt))
      == is_same
  }
}

const plain = Field { number: 1, format: :lines(',') }

fn plain_hash(key: Str) -> u64 {
  plain.hash(:held(key), Place { start: 0, end: key.size }, salt)
}

// Checks that a row has this key, in each way that it may be read.
fn check_key(row: Str, number: FieldNumber, key: Str, edit rng: random.Rng) {
  field = Field { number, format: :csv(',') }
  file = file_of("row", row)
  place = field.find(row) else panic("the field wasn't found")
  expect field.find_among("\"{row}{"\",".repeat(32)}", Span { start: 1, end: u32(1 + row.size) })
    == Span { start: u32(1 + place.start), end: u32(1 + place.end) }

  for record in [Record.held(row), :stored(file, row.size)] {
    expect field.find_in(record) == place
    expect field.hash(record, place, salt) == plain_hash(key)
    for other in [Text(key), "{key}\"", "{key.first_bytes(max(key.size - 1, 0))}b"] {
      spelled = plain_csv.spelled(other, edit rng)
      expect field.are_equal(record, place, :held(spelled), Place { start: 0, end: spelled.size })
        == (other == key)
    }
  }
}

test "a CSV key is its field's value, and is hashed as that would be in a plain line" (seed: u64) {
  var rng = random.new(seed)
  values = List.filled_by(1 + rng.below(5), _ => plain_csv.any_value(1 << rng.below(7), edit rng))
  row = plain_csv.row_of(values, edit rng)
  for at, key in values { check_key(row, at + 1, key, edit rng) }

  expect Field { number: values.size + 1, format: :csv(',') }.find(row) is none
}

test "a long CSV key is its field's value, wherever its quotes fall among its blocks" {
  set_time_limit(120s)
  var rng = random.new(1)
  key = "k{each("k", "\"").repeat(key_block_size + each(-4..=0))}{each("", "\"", "\"\"k")}"
  check_key(plain_csv.row_of([",".repeat(key_block_size), key], edit rng), 2, key, edit rng)
  check_key("{key}\n", 1, key, edit rng)
}
