import file_changes
import io
import random
import system { FakeDisk }

with Fs, Disk, FileInfo, FileControl = FakeDisk.new()

test "a pile gives back what was put, whatever its buffer and the order of the pieces" (
  lengths: List<u8>,
  limit: u8,
  seed: u64,
) {
  records = List.filled_by(lengths.size, i => "{"{i},".repeat(lengths[i] % 30)}\n")
  var left = List<(Int, Int)>(), size = 0, rng = random.new(seed)
  for record in records {
    left.push((size, size + record.size))
    size += record.size
  }

  text = records.join("")
  file = file_changes.create_unnamed(".")
  var spare = List.filled(max(limit, 1), u8(0)), buffer = PileBuffer.new(each(1, 2), spare.size)
  while not left.is_empty() {
    pick = rng.below(min(left.size, 4))
    (start, end) = left[pick]
    piece = text.bytes[start..end]
    taken = buffer.put(start, piece, edit spare).finish(file, start, piece, spare)
    expect buffer.blocks.all(block => block.filled < spare.size)
    if pick == 0 {
      expect taken == min(end - start, spare.size - start % spare.size)
    }

    if taken == end - start { _ = left.remove(pick) } else { left[pick] = (start + taken, end) }
  }

  buffer.flush(file)
  expect file.read_all() == text.bytes
  expect io.list_names(".").is_empty()
}

test "a pile that takes several reads comes back whole" {
  text = List.filled_by(3, i => "{"{i}".repeat((1 << 20) - 7)}\n").join("")
  pile = Pile { file: file_changes.create_unnamed("."), size: text.size, records: 3, seed: 0 }
  var buffer = PileBuffer.new(2, 500), spare = List.filled(500, u8(0)), done = 0
  var bytes = List.filled(pile.size, u8(0))
  while done < text.size {
    left = text.bytes[done..]
    done += buffer.put(done, left, edit spare).finish(pile.file, done, left, spare)
  }

  buffer.flush(pile.file)
  for at in 0..bytes.size by 1 << 20 {
    pile.read_at(at, edit bytes[at..min(at + (1 << 20), pile.size)])
  }

  expect bytes == text.bytes
}

test "a pile has one key only if they agree to the last byte, however long they are"
    with Stdin = system.FakeStdin.new("") {
  key = "k".repeat(max_piece + each(-1, 0))
  ending = each("a", "b")
  text = "1,{key}a\n22,{key}{ending}\n"
  pile = Pile { file: file_changes.create_unnamed("."), size: text.size, records: 2, seed: 0 }
  pile.file.write_at(0, text)
  expect pile.has_one_key(Field { number: 2, format: :lines(',') }, Plan.new(1 << 20), ".")
    == (ending == "a")
}

// What was in the buffer before would otherwise be taken for records.
test "a pile or a stored record that has become shorter is reported" {
  pile = Pile { file: file_changes.create_unnamed("."), size: 4, records: 2, seed: 0 }
  pile.file.write_at(0, "a\nb")
  var bytes = [u8('\n'); 4]
  expect pile.read_at(0, edit bytes) fails io.Error { reason: :changed, .. }

  stored: Record = :stored(pile.file, 4)
  expect stored.read(0, 4) fails io.Error { reason: :changed, .. }
}
