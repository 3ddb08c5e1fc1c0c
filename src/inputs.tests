import io
import system { FakeDisk }
import ./checker { BadQuote }
import ./header { byte_order_mark, read_step }
import ./origin { stream_of }
import ./record { max_piece }
import ./source { Source }

with Fs, Disk, FileInfo, FileControl = FakeDisk.new(), Stdin = system.FakeStdin.new("")

// What a header writes, and then what it left in its input, which a file and a stream agree on.
fn divided(text: Str, has_header: Bool = true, format: Format = :lines(',')) -> (Text, Text) {
  layout = Layout { format, has_header, is_key_first: false, is_separator_given: true }
  stream = stream_of(text)
  file = io.open("in")
  from_file = divide(Origin.of_file(file, text.size), layout)
  expect divide(stream, layout) == from_file
  from_file
}

fn divide(take origin: Origin, layout: Layout) -> (Text, Text) {
  var inputs = Inputs.only(origin), written = List<u8>(), left = List<u8>()
  inputs.take_header(layout, ".").write(bytes => written.extend(bytes))
  var source = Source.new(inputs, :lines(','))
  expect source.holds_all(edit left, 100, (_, _) => true)
  (written.utf8_lossy(), left.utf8_lossy())
}

test "a header is any mark and the first record, which is given its newline" {
  mark = each("", byte_order_mark)
  expect divided("{mark}a,b\r\n1,2\n") == ("{mark}a,b\r\n", "1,2\n")
  expect divided("{mark}a,b\n1", has_header: false) == (mark, "a,b\n1\n")
  expect divided("{mark}\n\n") == ("{mark}\n", "\n")
  expect divided("{mark}a\n{byte_order_mark}b") == ("{mark}a\n", "{byte_order_mark}b\n")
  expect divided("{mark}a") == ("{mark}a\n", "")
  expect divided(mark) == (mark, "")
}

test "a header may end anywhere in a read, and be too long to hold" {
  names = "x".repeat(each(read_step, max_piece, 2 * max_piece) + each(-2..=1))
  expect divided("{names}\n1\n") == ("{names}\n", "1\n")
  expect divided(names) == ("{names}\n", "")
}

test "a CSV header runs past quoted line breaks, and its quotes are checked" {
  names = "a,\"{"\n".repeat(each(1, read_step - 4, read_step - 3, max_piece))}\""
  expect divided("{names}\r\n1\n", format: :csv(',')) == ("{names}\r\n", "1\n")
  expect divided(names, format: :csv(',')) == ("{names}\n", "")
  expect divided("{names}x\n", format: :csv(',')) fails BadQuote { line: 1, is_closed: true }
  expect divided("{names}\"\n", format: :csv(',')) fails BadQuote { line: 1, is_closed: false }
}
