// A temporary file that records are added to, and that's later read back.
import file_changes
import io
import ./field { Field, Place }
import ./record { Record }
import ./source { Source }

// A read has a time limit, which all of a large pile could pass on a slow disk.
const max_read = 1 << 20

// The file has no name, so its space is freed when the pile is dropped or the program is killed.
pub type Pile {
  file: io.File,
  buffer: List<u8>,
  buffer_limit: Size,
  pub readonly size: Size = 0,  // It counts the bytes that are still in the buffer.
  pub readonly records: Size = 0,
}

pub fn Pile.new(folder: Path, buffer_limit: Size) -> Pile {
  var buffer = List<u8>()
  buffer.reserve_exact(buffer_limit)
  Pile { file: file_changes.create_unnamed(folder), buffer, buffer_limit }
}

pub inline fn Pile.add(edit self, record: Record) {
  record.each_piece(piece => {
    if @buffer.size + piece.size > @buffer_limit { @flush() }
    if piece.size > @buffer_limit { @file.write_at(@size, piece) } else { @buffer.extend(piece) }
    @size += piece.size
  })

  @records += 1
}

// Writes what's buffered, and gives back the buffer's memory. Call it before any read.
pub fn Pile.finish(edit self) {
  @flush()
  @buffer = []
  @buffer_limit = 0
}

fn Pile.flush(edit self) {
  @file.write_at(@size - @buffer.size, @buffer)
  @buffer.clear()
}

pub fn Pile.read_into(self, edit bytes: [u8]) {
  require @buffer.is_empty(), bytes.size == @size

  for at in 0..@size by max_read {
    end = min(at + max_read, @size)
    if @file.read_at(at, edit bytes[at..end]) < end - at { fail @file.error(:changed) }
  }
}

// Passes the pile's bytes to `add` as they are, however many there are.
pub fn Pile.write<E>(self, add: fn([u8]) fails E | io.Error) {
  require @buffer.is_empty()

  @file.read_with(add)
}

pub fn Pile.source(self) -> Source {
  require @buffer.is_empty()

  Source.new(@file.reader())
}

type SecondKey {}

// Compares the keys themselves, and not their hashes. It stops at the first that differs.
pub fn Pile.has_one_key(self, by: Field, window: Size, temp_folder: Path) -> Bool {
  var first_key: Place? = none, first_size: Size = 0, first_if_held: List<u8>? = none
  var source = @source()
  source.each_record(window, temp_folder, record => {
    key = by.find_in(record) else panic("a record's field is found before it's put in a pile")
    if first_key is some(place) {
      // A first record that was too long to hold is read again, from the start of this pile.
      first: Record = if first_if_held is some(bytes) {
        :held(bytes)
      } else {
        :stored(@file, first_size)
      }

      if not field.are_equal(first, place, record, key) { fail SecondKey {} }
    } else {
      first_key = key
      match record {
        :held(bytes) => first_if_held = copy bytes
        :stored(_, size) => first_size = size
      }
    }
  }) catch SecondKey(_) {
    return false
  }

  true
}
