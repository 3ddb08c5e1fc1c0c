// A temporary file that records are added to, and that's later read back.
import file_changes
import io
import system { Disk }
import ./field { Field, Place }
import ./record { Record }
import ./source { Source }

// The file has no name, so its space is freed when the pile is dropped or the program is killed.
// Its buffer is only lent to it, and has to be the same one from an `add` until the next `flush`.
pub type Pile {
  file: io.File,
  buffered: Size = 0,
  pub readonly size: Size = 0,  // It counts the bytes that are still in the buffer.
  pub readonly records: Size = 0,
}

pub fn Pile.new(folder: Path) -> Pile { Pile { file: file_changes.create_unnamed(folder) } }

pub inline fn Pile.add(edit self, record: Record, edit buffer: [u8]) {
  record.each_piece(piece => {
    if @buffered + piece.size > buffer.size { @flush(buffer) }
    if piece.size > buffer.size {
      @file.write_at(@size, piece)
    } else {
      buffer[@buffered..@buffered + piece.size].copy_from(piece)
      @buffered += piece.size
    }

    @size += piece.size
  })

  @records += 1
}

// Writes what's buffered. Call it before any read.
pub fn Pile.flush(edit self, buffer: [u8]) {
  @file.write_at(@size - @buffered, buffer[..@buffered])
  @buffered = 0
}

pub fn Pile.read_at(self, at: Size, edit into: [u8]) {
  require @buffered == 0, at + into.size <= @size

  if @file.read_at(at, edit into) < into.size { fail @file.error(:changed) }
}

// Frees its place on the disk and in the system's cache now, before the system has spent time on
// writing it out. Nothing can be read afterward, so nothing is lost if closing fails.
pub fn Pile.discard(self) { _ = Disk.close(@file.handle) }

// Passes the pile's bytes to `add` as they are, however many there are.
pub fn Pile.write<E>(self, add: fn([u8]) fails E | io.Error) {
  require @buffered == 0

  @file.read_with(add)
}

pub fn Pile.source(self) -> Source {
  require @buffered == 0

  Source.new(@file.reader())
}

type SecondKey {}

// Compares the keys themselves, and not their hashes. It stops at the first that differs. `space`
// needs room for two windows.
pub fn Pile.has_one_key(
  self,
  by: Field,
  edit space: [u8],
  window: Size,
  temp_folder: Path,
) -> Bool {
  var first_key: Place? = none, first_size: Size = 0, is_first_held = false
  var source = @source()
  space.edit_split(window, (first_bytes, rest) => {
    source.each_record(edit rest, window, temp_folder, record => {
      key = by.find_in(record) else panic("a record's field is found before it's put in a pile")
      if first_key is some(place) {
        // A first record that was too long to hold is read again, from the start of this pile.
        first: Record = if is_first_held {
          :held(first_bytes[..first_size])
        } else {
          :stored(@file, first_size)
        }

        if not field.are_equal(first, place, record, key) { fail SecondKey {} }
      } else {
        first_key = key
        match record {
          :held(bytes) => {
            first_bytes[..bytes.size].copy_from(bytes)
            first_size = bytes.size
            is_first_held = true
          }
          :stored(_, size) => first_size = size
        }
      }
    })
  }) catch SecondKey(_) {
    return false
  }

  true
}
