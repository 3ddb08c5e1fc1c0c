import io
import system { FakeDisk }
import tasks
import ./origin { Origin, stream_of }

with Fs, Disk, FileInfo, FileControl = FakeDisk.new(), Stdin = system.FakeStdin.new("")

type Window = Int where 1 <= it <= 40

fn source_of(text: Str) -> Source { Source.new(Inputs.only(stream_of(text)), :lines(',')) }

fn file_source(file: io.File, size: Size) -> Source {
  Source.new(Inputs.only(Origin.of_file(file, size)), :lines(','))
}

fn records_of(take source: Source, buffer: [u8], chunk: Window, window: Window) -> List<Text> {
  var records = List<Text>()
  source.each_record(buffer, chunk, window, ".", record => {
    var bytes = List<u8>()
    record.each_piece(piece => bytes.extend(piece))
    if record is :stored(_, size) { expect size == bytes.size }
    records.push(bytes.utf8_lossy())
  })

  records
}

test "each record comes whole, whatever the window and however far it has looked ahead" (
  lengths: List<u8>,
  chunk: Window,
  window: Window,
  is_stream: Bool,
  lookahead: u8,
  is_unfinished: Bool,
) {
  var records = List.filled_by(lengths.size, i => "{"{i},".repeat(lengths[i] % 30)}\n")
  var text = records.join("")
  if is_unfinished {
    text.add("last")
    records.push("last\n")
  }

  var source = source_of(text), buffer = List<u8>()
  file = io.open("in")
  if not is_stream { source = file_source(file, text.size) }
  expect not source.holds_all(edit buffer, lookahead, (_, _) => false)
  expect records_of(source, buffer, chunk, window) == records
}

test "an input is taken whole only if it's under the limit with its last newline" {
  text = each("a\nb\n", "a\nb")
  var small = source_of(text), whole = List<u8>()
  expect small.holds_all(edit whole, 5, (bytes, records) => bytes == 4 and records == 2)
  expect whole == "a\nb\n".bytes

  var large = source_of(text), ahead = List<u8>()
  expect not large.holds_all(edit ahead, 4, (_, _) => true)
  expect records_of(large, ahead, 1, 1) == ["a\n", "b\n"]
}

test "an input that ends near a step of reading ahead is taken whole" {
  text = "x".repeat(read_ahead_step + each(-2..=1))
  var source = source_of(text + each("", "\n")), buffer = List<u8>()
  expect source.holds_all(edit buffer, 3 * read_ahead_step, (_, records) => records == 1)
  expect buffer == "{text}\n".bytes
}

test "only a record that's longer than the window is stored" {
  var is_stored = List<Bool>()
  var source = source_of("a\nbcd\nefgh\ni")
  source.each_record([], 4, 4, ".", record => is_stored.push(record is :stored(_, _)))
  expect is_stored == [false, false, true, false]
}

test "reading stops when it's canceled" {
  var records = 0, source = source_of("a\n".repeat(100))
  tasks.limit_waits(1s, () => source.each_record([], 2, 2, ".", _ => {
    records += 1
    _ = tasks.sleep(2s)
  })) catch _ {}

  expect records == 1
}

test "a file that has become shorter is reported" {
  io.save("in", "a\n")
  file = io.open("in")
  expect records_of(file_source(file, 3), [], 8, 8) fails io.Error { reason: :busy, .. }
}
