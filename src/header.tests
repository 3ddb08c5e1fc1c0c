import random
import system { FakeDisk }
import ./origin { stream_of }
import ./plain_csv

with Fs, Disk, FileInfo, FileControl = FakeDisk.new(), Stdin = system.FakeStdin.new("")

// Reads the header of an input that begins with these bytes.
pub fn header_of(text: [u8], format: Format) -> Header {
  var origin = stream_of(text)
  has_mark = skip_mark(edit origin)
  Header.read(edit origin, has_mark, format, ".")
}

fn column_in(text: [u8], name: Str, format: Format = :lines(',')) -> FieldNumber {
  header_of(text, format).find_column(name, format)
}

test "a column is found by its exact name" {
  expect column_in("{byte_order_mark}id,user\r\n", "id") == 1
  expect column_in("User,users,use, user,user\r,\"user\",user\r\n", "user") == 7
  expect column_in("a,,b", "") == 2
  expect column_in([0xe8, ',', 0xe9], system.decode_file_name([0xe9])) == 2
  expect column_in("{"x,".repeat(max_piece / 2 - 1)}user,x", "user") == max_piece / 2

  expect column_in("id,user\rx\n", "user") fails BadName.missing("user")
  expect column_in("id\nuser\n", "user") fails BadName.missing("user")
  expect column_in("", "") fails BadName.missing("")
  expect column_in("user,id,user\n", "user") fails BadName.repeated("user")
}

test "a CSV column is found by its value, however it's quoted" (seed: u64) {
  var rng = random.new(seed)
  names = List.filled_by(6, _ => plain_csv.any_value(4, edit rng))
  row = plain_csv.row_of(names, edit rng)
  for name in names + [plain_csv.any_value(2, edit rng)] {
    match names.count(other => other == name) {
      0 => expect column_in(row, name, :csv(',')) fails BadName.missing(_)
      1 => expect names[column_in(row, name, :csv(',')) - 1] == name
      else => expect column_in(row, name, :csv(',')) fails BadName.repeated(_)
    }
  }
}
