import system { FakeDisk }

with Fs, Disk, FileInfo, FileControl = FakeDisk.new(), Stdin = system.FakeStdin.new("")

// What a header writes, and then what it left in its source, which a file and a stream agree on.
fn divided(text: Str, has_names: Bool = true) -> (Text, Text) {
  Fs.files["in"] = copy text.bytes
  file = io.open("in")
  from_file = divide(Source.of_file(file, text.size), has_names)
  expect divide(Source.new(io.reader("in")), has_names) == from_file
  from_file
}

fn divide(take source: Source, has_names: Bool) -> (Text, Text) {
  var written = List<u8>(), left = List<u8>()
  Header.read(edit source, has_names, ".").write(bytes => written.extend(bytes))
  expect source.holds_all(edit left, 100, (_, _) => true)
  (written.utf8_lossy(), left.utf8_lossy())
}

test "a header is any mark and the first record, which is given its newline" {
  mark = each("", byte_order_mark)
  expect divided("{mark}a,b\r\n1,2\n") == ("{mark}a,b\r\n", "1,2\n")
  expect divided("{mark}a,b\n1", has_names: false) == (mark, "a,b\n1\n")
  expect divided("{mark}\n\n") == ("{mark}\n", "\n")
  expect divided("{mark}a\n{byte_order_mark}b") == ("{mark}a\n", "{byte_order_mark}b\n")
  expect divided("{mark}a") == ("{mark}a\n", "")
  expect divided(mark) == (mark, "")
}

test "a header may end anywhere in a read, and be too long to hold" {
  names = "x".repeat(each(read_step, max_piece, 2 * max_piece) + each(-2..=1))
  expect divided("{names}\n1\n") == ("{names}\n", "1\n")
  expect divided(names) == ("{names}\n", "")
}
