// A temporary file that records are added to, and that's later read back.
import io
import ./field { Field, Place }
import ./plan { Plan }
import ./record { Record, max_piece }
import ./source { Source }

// Collects a file's bytes into aligned *blocks*. The system caches such writes in larger pages,
// which are far quicker to fill, to read and to free. With room for a second block, a piece that
// comes out of order seldom has to wait.
pub type PileBuffer { blocks: List<Block> }

// There may be gaps between the `filled` bytes.
data Block { bytes: List<u8>, offset: Size, filled: Size = 0 }

pub fn PileBuffer.new(blocks: Size, block_bytes: Size) -> PileBuffer {
  require blocks.is_power_of_two(), block_bytes > 0

  PileBuffer {
    blocks: List.filled_by(blocks, at => {
      Block { bytes: List.filled(block_bytes, u8(0)), offset: at * block_bytes }
    }),
  }
}

// What became of the first `size` bytes of a piece. The caller does any writing, so that a buffer
// that cores share isn't locked meanwhile.
pub type Put =
  | too_early  // Earlier bytes have to come first.
  | held(size: Size)
  | filled(size: Size, offset: Size)  // The full block was swapped with the spare one.
  | passed(size: Size)                // They make a whole block by themselves.

// Takes the first of the bytes that belong at offset `at`. No byte may be given twice, and `spare`
// has to be as large as a block.
pub fn PileBuffer.put(edit self, at: Size, piece: [u8], edit spare: List<u8>) -> Put {
  lap = @blocks.size * spare.size
  edit block = @blocks[(at / spare.size) & (@blocks.size - 1)]
  start = at - block.offset
  if start >= spare.size { return :too_early }

  size = min(piece.size, spare.size - start)
  if size == spare.size {
    block.offset += lap
    return :passed(size)
  }

  block.bytes[start..start + size].copy_from(piece[..size])
  block.filled += size
  if block.filled < spare.size { return :held(size) }

  swap(edit block.bytes, edit spare)
  block.filled = 0
  block.offset += lap
  :filled(size, at - start)
}

// Does the write that a `put` with these arguments left, and returns how many bytes it took.
pub fn Put.finish(self, file: io.File, at: Size, piece: [u8], spare: [u8]) -> Size {
  match self {
    :too_early => 0
    :held(size) => size
    :filled(size, offset) => {
      file.write_at(offset, spare)
      size
    }
    :passed(size) => {
      file.write_at(at, piece[..size])
      size
    }
  }
}

// Writes what's left, once all the bytes have been put.
pub fn PileBuffer.flush(self, file: io.File) {
  for block in @blocks {
    if block.filled > 0 { file.write_at(block.offset, block.bytes[..block.filled]) }
  }
}

// The file has no name, so its space is freed when the pile is dropped or the program is killed.
// Each pile has its own seed, so its order doesn't depend on when it's shuffled.
pub data Pile { file: io.File, size: Size, records: Size, seed: u64, aside: Aside? = none }

// The rest of a group whose first record is in a pile. The pile's own numbers leave these out.
pub data Aside { key: List<u8>, file: io.File, size: Size, records: Size }

pub fn Pile.whole_size(self) -> Size { @size + (@aside?.size else 0) }

pub fn Pile.whole_records(self) -> Size { @records + (@aside?.records else 0) }

pub fn Pile.read_at(self, at: Size, edit into: [u8]) {
  require at + into.size <= @size

  read_exactly(@file, at, edit into)
}

pub fn read_exactly(file: io.File, at: Size, edit into: [u8]) {
  if file.read_at(at, edit into) < into.size { fail file.error(:changed) }
}

// Frees its place on the disk and in the system's cache now, before the system has spent time on
// writing it out. Closing would do that too, but holds up the other cores' calls on files.
pub fn Pile.discard(self) { @file.resize(0) }

pub fn Pile.source(self) -> Source { Source.of_file(@file, @size) }

type SecondKey {}

// Compares the keys themselves, and not their hashes. It stops at the first that differs.
pub fn Pile.has_one_key(self, by: Field, plan: Plan, temp_folder: Path) -> Bool {
  var first_key: Place? = none, held_key: List<u8>? = none
  var source = @source()
  source.each_record([], plan.chunk, plan.window, temp_folder, record => {
    key = by.find_in(record) else panic("a record's field is found before it's put in a pile")
    if first_key is some(place) {
      // A key that was too long to hold is read again, from this pile's first record.
      is_same = if held_key is some(bytes) {
        field.are_equal(:held(bytes), Place { start: 0, end: bytes.size }, record, key)
      } else {
        field.are_equal(:stored(@file, @size), place, record, key)
      }

      if not is_same { fail SecondKey {} }
    } else {
      first_key = key
      if key.end - key.start <= max_piece { held_key = record.read(key.start, key.end) }
    }
  }) catch SecondKey(_) {
    return false
  }

  true
}
