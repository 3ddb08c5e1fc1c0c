// A temporary file that records are added to, and that's later read back.
import io
import system { Disk, FileId }
import ./field { Field, Place }
import ./plan { Plan }
import ./record { Record }
import ./source { Source }

// Writes a file from pieces that may come out of order, a whole buffer at a time. The system caches
// such writes in larger pages, which are far quicker to fill, to read and to free.
pub type PileWriter {
  file: FileId,
  name: Text,
  buffer: List<u8>,
  written: Size = 0,
  buffered: Size = 0,  // There may be gaps between them.
} where buffer.size > 0

// The file has to stay open.
pub fn PileWriter.new(file: io.File, buffer_size: Size) -> PileWriter {
  buffer = List.filled(max(buffer_size, 1), u8(0))
  PileWriter { file: file.handle.id(), name: file.name, buffer }
}

// Takes the first of the bytes that belong at offset `at`, and returns how many. The rest have to
// wait until earlier ones have come. No byte may be given twice.
pub fn PileWriter.put(edit self, at: Size, bytes: [u8]) -> Size {
  var taken: Size = 0
  while taken < bytes.size and at + taken < @written + @buffer.size {
    start = at + taken - @written
    left = bytes[taken..]
    if start == 0 and left.size >= @buffer.size {
      whole_buffers = left.size - left.size % @buffer.size
      @write(left[..whole_buffers])
      @written += whole_buffers
      taken += whole_buffers
    } else {
      piece = left.first_items(@buffer.size - start)
      @buffer[start..start + piece.size].copy_from(piece)
      @buffered += piece.size
      taken += piece.size
      if @buffered == @buffer.size { @flush() }
    }
  }

  taken
}

// Writes what's buffered. Call it once all the bytes have been put.
pub fn PileWriter.flush(edit self) {
  @write(@buffer[..@buffered])
  @written += @buffered
  @buffered = 0
}

fn PileWriter.write(self, bytes: [u8]) {
  @file.write_at(@written, bytes) catch why { fail io.Error { path: @name, reason: why } }
}

// The file has no name, so its space is freed when the pile is dropped or the program is killed.
// Each pile has its own seed, so its order doesn't depend on when it's shuffled.
pub data Pile { file: io.File, size: Size, records: Size, seed: u64 }

pub fn Pile.read_at(self, at: Size, edit into: [u8]) {
  require at + into.size <= @size

  if @file.read_at(at, edit into) < into.size { fail @file.error(:changed) }
}

// Frees its place on the disk and in the system's cache now, before the system has spent time on
// writing it out. Nothing can be read afterward, so nothing is lost if closing fails.
pub fn Pile.discard(self) { _ = Disk.close(@file.handle) }

pub fn Pile.source(self) -> Source { Source.of_file(@file, @size) }

type SecondKey {}

// Compares the keys themselves, and not their hashes. It stops at the first that differs.
pub fn Pile.has_one_key(self, by: Field, plan: Plan, temp_folder: Path) -> Bool {
  var first_key: Place? = none, first_size: Size = 0, first_bytes = List<u8>()
  var source = @source()
  source.each_record([], plan.chunk, plan.window, temp_folder, record => {
    key = by.find_in(record) else panic("a record's field is found before it's put in a pile")
    if first_key is some(place) {
      // A first record that was too long to hold is read again, from the start of this pile.
      first: Record = if first_bytes.is_empty() {
        :stored(@file, first_size)
      } else {
        :held(first_bytes)
      }

      if not field.are_equal(first, place, record, key) { fail SecondKey {} }
    } else {
      first_key = key
      match record {
        :held(bytes) => first_bytes.extend(bytes)
        :stored(_, size) => first_size = size
      }
    }
  }) catch SecondKey(_) {
    return false
  }

  true
}
