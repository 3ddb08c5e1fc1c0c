import random

fn written(take batch: Batch) -> List<u8> {
  var output = List<u8>()
  _ = batch.write(Size.largest(), bytes => output.extend(bytes))
  output
}

test "a batch is the plain shuffle of its lines" (lengths: List<u8>, seed: u64) {
  var lines = List.filled_by(lengths.size, i => "{"{i},".repeat(lengths[i] % 40)}\n")
  batch = Batch.shuffled(lines.join(""), none, seed)

  var rng = random.new(seed)
  rng.shuffle(edit lines)
  expect written(batch) == lines.join("").bytes
}
