import io
import system { FakeDisk }

with Fs, Disk, FileInfo, FileControl = FakeDisk.new()

test "a pile gives back what was added, whatever its buffer" (lengths: List<u8>, limit: u8) {
  records = List.filled_by(lengths.size, i => "{"{i},".repeat(lengths[i] % 30)}\n")
  var pile = Pile.new("."), buffer = List.filled(limit, u8(0))
  for record in records {
    pile.add(:held(record), edit buffer)
    expect pile.buffered <= limit
  }

  pile.flush(buffer)
  var bytes = List.filled(pile.size, u8(0))
  pile.read_at(0, edit bytes)
  expect bytes == records.join("").bytes
  expect pile.records == records.size
  expect io.list_names(".").is_empty()
}

test "a pile that takes several reads comes back whole" {
  records = List.filled_by(3, i => "{"{i}".repeat((1 << 20) - 7)}\n")
  var pile = Pile.new("."), buffer = List<u8>()
  for record in records { pile.add(:held(record), edit buffer) }

  pile.flush(buffer)
  var bytes = List.filled(pile.size, u8(0))
  for at in 0..bytes.size by 1 << 20 {
    pile.read_at(at, edit bytes[at..min(at + (1 << 20), pile.size)])
  }

  expect bytes == records.join("").bytes
}
