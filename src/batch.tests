import random

test "a batch is the plain shuffle of its lines, whatever its space held before" (
  lengths: List<u8>,
  seed: u64,
  stale: u8,
) {
  var lines = List.filled_by(lengths.size, i => "{"{i},".repeat(lengths[i] % 40)}\n")
  var space = copy lines.join("").bytes, output = List<u8>()
  var batch = Batch.new(0, space.size, lines.size, none, seed)
  space.grow_to(cost(space.size, lines.size, none), stale)
  batch.shuffle(edit space)
  _ = batch.write(space, Size.largest(), bytes => output.extend(bytes))

  var rng = random.new(seed)
  rng.shuffle(edit lines)
  expect output == lines.join("").bytes
}
