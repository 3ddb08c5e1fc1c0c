import random
import system { FakeDisk }
import ./header { byte_order_mark, header_of, read_step }
import ./origin { stream_of }
import ./plain_csv
import ./record { max_piece }

with Fs, Disk, FileInfo, FileControl = FakeDisk.new(), Stdin = system.FakeStdin.new("")

// Whether an input that begins with `later` is taken to have the header `first`.
fn is_same_header(first: Str, later: Str, format: Format) -> Bool {
  top = Top.like(header_of(first, format), format)
  var origin = stream_of(later)
  top.skip(edit origin) catch BadTop(bad) {
    expect bad is :other_names
    return false
  }

  expect origin.is_at_end()
  true
}

test "plain headers are the same if only their marks and endings differ, however long they are" {
  names = "x".repeat(each(1, read_step - 1, 2 * max_piece))
  expect is_same_header("{names}\n", "{byte_order_mark}{names}\r\n", :lines(','))
  expect is_same_header("{names}\r\n", names, :lines(','))
  expect not is_same_header("{names}\n", each("{names}\r\r\n", "\"{names}\"\n", "\n"), :lines(','))
  expect not is_same_header("{names}a\n", "{names}b\n", :lines(','))
}

test "CSV headers are the same just when their values are" (seed: u64) {
  var rng = random.new(seed)
  headers = List.filled_by(8, _ => {
    List.filled_by(1 + rng.below(2), _ => plain_csv.any_value(2, edit rng))
  })

  for first in headers {
    for later in headers {
      (one, other) = (plain_csv.row_of(first, edit rng), plain_csv.row_of(later, edit rng))
      expect is_same_header(one, other, :csv(',')) == (first == later)
    }
  }
}

test "a plain header's line ending doesn't count, even if its separator is a CR" {
  expect is_same_header("a\rb\n", "a\rb\r\n", :lines('\r'))
}
