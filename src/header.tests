import random
import system { FakeDisk }
import ./checker { BadQuote }
import ./plain_csv

with Fs, Disk, FileInfo, FileControl = FakeDisk.new(), Stdin = system.FakeStdin.new("")

// What a header writes, and then what it left in its source, which a file and a stream agree on.
fn divided(text: Str, has_names: Bool = true, format: Format = :lines(',')) -> (Text, Text) {
  Fs.files["in"] = copy text.bytes
  file = io.open("in")
  from_file = divide(Source.new(Origin.of_file(file, text.size)), has_names, format)
  expect divide(Source.new(Origin.of_stream(io.reader("in"))), has_names, format) == from_file
  from_file
}

fn divide(take source: Source, has_names: Bool, format: Format) -> (Text, Text) {
  var written = List<u8>(), left = List<u8>()
  Header.read(edit source, has_names, format, ".").write(bytes => written.extend(bytes))
  expect source.holds_all(edit left, 100, (_, _) => true)
  (written.utf8_lossy(), left.utf8_lossy())
}

test "a header is any mark and the first record, which is given its newline" {
  mark = each("", byte_order_mark)
  expect divided("{mark}a,b\r\n1,2\n") == ("{mark}a,b\r\n", "1,2\n")
  expect divided("{mark}a,b\n1", has_names: false) == (mark, "a,b\n1\n")
  expect divided("{mark}\n\n") == ("{mark}\n", "\n")
  expect divided("{mark}a\n{byte_order_mark}b") == ("{mark}a\n", "{byte_order_mark}b\n")
  expect divided("{mark}a") == ("{mark}a\n", "")
  expect divided(mark) == (mark, "")
}

test "a header may end anywhere in a read, and be too long to hold" {
  names = "x".repeat(each(read_step, max_piece, 2 * max_piece) + each(-2..=1))
  expect divided("{names}\n1\n") == ("{names}\n", "1\n")
  expect divided(names) == ("{names}\n", "")
}

fn column_in(text: [u8], name: Str, format: Format = :lines(',')) -> FieldNumber {
  Fs.files["in"] = copy text
  var source = Source.new(Origin.of_stream(io.reader("in")))
  Header.read(edit source, true, format, ".").find_column(name, format)
}

test "a column is found by its exact name" {
  expect column_in("{byte_order_mark}id,user\r\n", "id") == 1
  expect column_in("User,users,use, user,user\r,\"user\",user\r\n", "user") == 7
  expect column_in("a,,b", "") == 2
  expect column_in([0xe8, ',', 0xe9], system.decode_file_name([0xe9])) == 2
  expect column_in("{"x,".repeat(max_piece / 2 - 1)}user,x", "user") == max_piece / 2

  expect column_in("id,user\rx\n", "user") fails BadName.missing("user")
  expect column_in("id\nuser\n", "user") fails BadName.missing("user")
  expect column_in("", "") fails BadName.missing("")
  expect column_in("user,id,user\n", "user") fails BadName.repeated("user")
}

test "a CSV header runs past quoted line breaks, and its quotes are checked" {
  names = "a,\"{"\n".repeat(each(1, read_step - 4, read_step - 3, max_piece))}\""
  expect divided("{names}\r\n1\n", format: :csv(',')) == ("{names}\r\n", "1\n")
  expect divided(names, format: :csv(',')) == ("{names}\n", "")
  expect divided("{names}x\n", format: :csv(',')) fails BadQuote { line: 1, is_closed: true }
  expect divided("{names}\"\n", format: :csv(',')) fails BadQuote { line: 1, is_closed: false }
}

test "a CSV column is found by its value, however it's quoted" (seed: u64) {
  var rng = random.new(seed)
  names = List.filled_by(6, _ => plain_csv.any_value(4, edit rng))
  row = plain_csv.row_of(names, edit rng)
  for name in names + [plain_csv.any_value(2, edit rng)] {
    match names.count(other => other == name) {
      0 => expect column_in(row, name, :csv(',')) fails BadName.missing(_)
      1 => expect names[column_in(row, name, :csv(',')) - 1] == name
      else => expect column_in(row, name, :csv(',')) fails BadName.repeated(_)
    }
  }
}

// Whether an input that begins with `later` is taken to have the header `first`.
fn is_same_header(first: Str, later: Str, format: Format) -> Bool {
  Fs.files["in"] = copy first.bytes
  var source = Source.new(Origin.of_stream(io.reader("in")))
  top = Header.read(edit source, true, format, ".").top(format)

  Fs.files["in"] = copy later.bytes
  source = Source.new(Origin.of_stream(io.reader("in")))
  top.skip(edit source.origin, format) catch BadTop(bad) {
    expect bad is :other_names
    return false
  }

  expect source.origin.is_at_end()
  true
}

test "plain headers are the same if only their marks and endings differ, however long they are" {
  names = "x".repeat(each(1, read_step - 1, 2 * max_piece))
  expect is_same_header("{names}\n", "{byte_order_mark}{names}\r\n", :lines(','))
  expect is_same_header("{names}\r\n", names, :lines(','))
  expect not is_same_header("{names}\n", each("{names}\r\r\n", "\"{names}\"\n", "\n"), :lines(','))
  expect not is_same_header("{names}a\n", "{names}b\n", :lines(','))
}

test "CSV headers are the same just when their values are" (seed: u64) {
  var rng = random.new(seed)
  headers = List.filled_by(8, _ => {
    List.filled_by(1 + rng.below(2), _ => plain_csv.any_value(2, edit rng))
  })

  for first in headers {
    for later in headers {
      (one, other) = (plain_csv.row_of(first, edit rng), plain_csv.row_of(later, edit rng))
      expect is_same_header(one, other, :csv(',')) == (first == later)
    }
  }
}
