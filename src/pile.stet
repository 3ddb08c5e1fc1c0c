// A temporary file that records are added to, and that's later read back.
part proofs/pile

import io
import ./field { Field, Place }
import ./inputs { Inputs }
import ./origin { Origin }
import ./plan { Plan }
import ./quotes { Format }
import ./record { Record, max_piece }
import ./source { Source }

// Collects a file's bytes into aligned *blocks*. The system caches such writes in larger pages,
// which are far quicker to fill, to read and to free. With room for a second block, a piece that
// comes out of order seldom has to wait.
pub type PileBuffer { blocks: List<Block> }

// There may be gaps between the `filled` bytes.
data Block { bytes: List<u8>, offset: Size, filled: Size = 0 }

// For a file that should get these `contents`, it has handed out each byte that was `given` to be
// written, or else still has it. `size` is that of a block.
pub spec fn PileBuffer.holds(self, size: Int, contents: [u8], given: [Bool]) -> Bool {
  1 <= @blocks.size <= 2
    and size > 0
    and given.size == contents.size
    and (every lane, block in @blocks {
      block.is_in_lane(lane, @blocks.size, size) and block.holds(size, contents, given)
    })
    and every at in 0..given.size {
      offset = @blocks[lane_of(at, size, @blocks.size)].offset
      if given[at] { at < offset + size } else { at >= offset }
    }
}

pub spec fn PileBuffer.has_written(self, at: Int, size: Int) -> Bool {
  @blocks.get(lane_of(at, size, @blocks.size)) is some(block) and at < block.offset
}

pub fn PileBuffer.new(blocks: Size, block_bytes: Size) -> PileBuffer {
  require 1 <= blocks <= 2, block_bytes > 0
  claim every contents: List<u8> {
    result.holds(block_bytes, contents, contents.map(_ => false))
  }

  claim every at: Size { not result.has_written(at, block_bytes) }

  PileBuffer {
    blocks: List.filled_by(blocks, at => {
      Block { bytes: List.filled(block_bytes, u8(0)), offset: at * block_bytes }
    }),
  }
}

// What became of the first `size` bytes of a piece. The caller does any writing, so that a buffer
// that cores share isn't locked meanwhile.
pub type Put =
  | too_early  // Earlier bytes have to come first.
  | held(size: Size)
  | filled(size: Size, offset: Size)  // The full block was swapped with the spare one.
  | passed(size: Size)                // They make a whole block by themselves.

pub spec fn Put.taken(self) -> Int {
  match self {
    :too_early => 0
    :held(size) | :filled(size, _) | :passed(size) => size
  }
}

// What has to be written after a `put` with these arguments, and where.
pub spec fn Put.write(self, at: Int, piece: [u8], spare: [u8]) -> (Int, [u8]) {
  match self {
    :filled(_, offset) => (offset, spare)
    :passed(size) => (at, piece[..min(size, piece.size)])
    :too_early | :held(_) => (0, [])
  }
}

// The piece belongs at `at`, and none of it has been given yet.
pub spec fn is_new(piece: [u8], at: Int, contents: [u8], given: [Bool]) -> Bool {
  piece.size > 0
    and appears_at(contents, piece, at)
    and every i in at..at + piece.size { given.get(i) == false }
}

pub spec fn with_given(given: [Bool], at: Int, size: Int) -> [Bool] {
  opaque

  claim result.size == given.size
  claim every i in 0..given.size { result[i] == (given[i] or at <= i < at + size) }

  range_list(0, given.size).map(i => given.get(i) == true or at <= i < at + size)
}

// Takes the first of the bytes that belong at offset `at`. No byte may be given twice, and `spare`
// has to be as large as a block.
pub fn PileBuffer.put(edit self, at: Size, piece: [u8], edit spare: List<u8>) -> Put {
  spec block_bytes = old spare.size

  // In whatever order the pieces come, it keeps each byte until it hands it out to be written, and
  // that write puts the right bytes at the right place. A piece waits only for earlier bytes.
  claim every contents: List<u8>, given: List<Bool> {
    if (old self).holds(block_bytes, contents, given) and is_new(piece, at, contents, given) {
      (offset, written) = result.write(at, piece, spare)
      @holds(block_bytes, contents, with_given(given, at, result.taken()))
        and spare.size == block_bytes
        and (result.taken() > 0 or any i in 0..at { not given[i] })
        and appears_at(contents, written, offset)
        and every i in 0..contents.size {
          @has_written(i, block_bytes)
            == ((old self).has_written(i, block_bytes) or offset <= i < offset + written.size)
        }
    }
  } by {
    if (old self).holds(block_bytes, contents, given) and is_new(piece, at, contents, given) {
      put_holds(old self, self, block_bytes, contents, given, at, piece, spare, result)
    }
  }

  lap = @blocks.size * spare.size
  edit block = @blocks[(at / spare.size) & (@blocks.size - 1)]
  start = at - block.offset
  if start >= spare.size { return :too_early }

  size = min(piece.size, spare.size - start)
  if size == spare.size {
    block.offset += lap
    return :passed(size)
  }

  block.bytes[start..start + size].copy_from(piece[..size])
  block.filled += size
  if block.filled < spare.size { return :held(size) }

  swap(edit block.bytes, edit spare)
  block.filled = 0
  block.offset += lap
  :filled(size, at - start)
}

// Does the write that a `put` with these arguments left, and returns how many bytes it took.
pub fn Put.finish(self, file: io.File, at: Size, piece: [u8], spare: [u8]) -> Size {
  claim if succeeds { result == @taken() }
  claim before io.File.write_at(_, offset, bytes) { (offset, bytes) == @write(at, piece, spare) }
  claim if succeeds and self is :filled(_, _) | :passed(_) { io.File.write_at returned _ }

  match self {
    :too_early => 0
    :held(size) => size
    :filled(size, offset) => {
      file.write_at(offset, spare)
      size
    }
    :passed(size) => {
      file.write_at(at, piece[..size])
      size
    }
  }
}

spec fn Block.left(self) -> [u8] { @bytes[..min(@filled, @bytes.size)] }

spec fn has_flushed(block: Block) -> Bool {
  any io.File.write_at(_, offset, bytes) returned _ {
    offset == block.offset and bytes == block.left()
  }
}

// Once every byte has been given, what's left in the blocks is all that hasn't been written.
pub proof fn flush_completes(buffer: PileBuffer, size: Int, contents: [u8], given: [Bool]) {
  require buffer.holds(size, contents, given), every is_given in given { is_given }
  claim every block in buffer.blocks {
    block.filled == 0 or appears_at(contents, block.left(), block.offset)
  }

  claim every at in 0..contents.size {
    block = buffer.blocks[lane_of(at, size, buffer.blocks.size)]
    buffer.has_written(at, size) or block.offset <= at < block.offset + block.left().size
  }

  prove every block in buffer.blocks {
    block.filled == (given.size - block.offset).clamp(0, size)
  } by {
    count_of_all(given, block.offset, block.offset + size)
  }
}

// Writes what's left, once all the bytes have been put.
pub fn PileBuffer.flush(self, file: io.File) {
  claim before io.File.write_at(_, offset, bytes) {
    any block in @blocks { offset == block.offset and bytes == block.left() }
  }

  claim if succeeds {
    every block in @blocks { block.filled == 0 or has_flushed(block) }
  }

  for block in @blocks {
    if block.filled > 0 { file.write_at(block.offset, block.bytes[..block.filled]) }
  }
}

// The file has no name, so its space is freed when the pile is dropped or the program is killed.
// Each pile has its own seed, so its order doesn't depend on when it's shuffled.
pub data Pile { file: io.File, size: Size, records: Size, seed: u64, aside: Aside? = none }

// The rest of a group whose first record is in a pile. The pile's own numbers leave these out.
// `key` is a field that has the group's value.
pub data Aside { key: List<u8>, file: io.File, size: Size, records: Size }

pub fn Pile.whole_size(self) -> Size { @size + (@aside?.size else 0) }

pub fn Pile.whole_records(self) -> Size { @records + (@aside?.records else 0) }

pub fn Pile.read_at(self, at: Size, edit into: [u8]) {
  require at + into.size <= @size

  read_exactly(@file, at, edit into)
}

pub fn read_exactly(file: io.File, at: Size, edit into: [u8]) {
  if file.read_at(at, edit into) < into.size { fail file.error(:changed) }
}

// Frees its place on the disk and in the system's cache now, before the system has spent time on
// writing it out. Closing would do that too, but holds up the other cores' calls on files.
pub fn Pile.discard(self) { @file.resize(0) }

pub fn Pile.source(self, format: Format) -> Source {
  Source.new(Inputs.only(Origin.of_file(@file, @size)), format)
}

type SecondKey {}

// Compares the keys themselves, and not their hashes. It stops at the first that differs.
pub fn Pile.has_one_key(self, by: Field, plan: Plan, temp_folder: Path) -> Bool {
  var first_key: Place? = none, held_key: List<u8>? = none
  var source = @source(by.format)
  source.each_record([], plan.chunk, plan.window, temp_folder, record => {
    key = by.find_in(record) else panic("a record's field is found before it's put in a pile")
    if first_key is some(place) {
      // A key that was too long to hold is read again, from this pile's first record.
      is_same = if held_key is some(bytes) {
        by.are_equal(:held(bytes), Place { start: 0, end: bytes.size }, record, key)
      } else {
        by.are_equal(:stored(@file, @size), place, record, key)
      }

      if not is_same { fail SecondKey {} }
    } else {
      first_key = key
      if key.end - key.start <= max_piece { held_key = record.read(key.start, key.end) }
    }
  }) catch SecondKey(_) {
    return false
  }

  true
}
