import random

fn written(take batch: Batch) -> List<u8> {
  var output = List<u8>()
  batch.write(bytes => output.extend(bytes))
  output
}

test "a batch is the plain shuffle of its lines" (lengths: List<u8>, seed: u64) {
  var lines = List.filled_by(lengths.size, i => "{"{i},".repeat(lengths[i] % 40)}\n")
  var rng = random.new(seed), plain_rng = random.new(seed)
  batch = Batch.shuffled(copy lines.join("").bytes, edit rng)

  plain_rng.shuffle(edit lines)
  expect written(batch) == lines.join("").bytes
}

test "a newline is found at each place in a block" {
  for length in 0..200 {
    spans = find_records("{"x".repeat(length)}\n{"y".repeat(70)}\n")
    middle = u32(length + 1)
    expect spans == [Span { start: 0, end: middle }, Span { start: middle, end: middle + 71 }]
  }
}
