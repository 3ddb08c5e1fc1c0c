import file_changes
import io
import random
import system { FakeDisk }

with Fs, Disk, FileInfo, FileControl = FakeDisk.new()

test "a pile gives back what was put, whatever its buffer and the order of the pieces" (
  lengths: List<u8>,
  limit: u8,
  seed: u64,
) {
  records = List.filled_by(lengths.size, i => "{"{i},".repeat(lengths[i] % 30)}\n")
  var left = List<(Int, Int)>(), size = 0, rng = random.new(seed)
  for record in records {
    left.push((size, size + record.size))
    size += record.size
  }

  text = records.join("")
  file = file_changes.create_unnamed(".")
  var writer = PileWriter.new(file, limit)
  while not left.is_empty() {
    pick = rng.below(min(left.size, 4))
    (start, end) = left[pick]
    taken = writer.put(start, text.bytes[start..end])
    expect writer.buffered <= limit
    if pick == 0 { expect taken == end - start }
    if taken == end - start { _ = left.remove(pick) } else { left[pick] = (start + taken, end) }
  }

  writer.flush()
  expect file.read_all() == text.bytes
  expect io.list_names(".").is_empty()
}

test "a pile that takes several reads comes back whole" {
  text = List.filled_by(3, i => "{"{i}".repeat((1 << 20) - 7)}\n").join("")
  pile = Pile { file: file_changes.create_unnamed("."), size: text.size, records: 3, seed: 0 }
  var writer = PileWriter.new(pile.file, 1000), bytes = List.filled(pile.size, u8(0))
  expect writer.put(0, text) == text.size
  writer.flush()
  for at in 0..bytes.size by 1 << 20 {
    pile.read_at(at, edit bytes[at..min(at + (1 << 20), pile.size)])
  }

  expect bytes == text.bytes
}
