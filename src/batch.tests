import random
import ./field { Field }
import ./plain_csv

fn shuffled(
  lines: [Text],
  group_by: Field?,
  seed: u64,
  take space: List<u8>,
  step: Size,
  format: Format = :lines(','),
) -> List<u8> {
  text = lines.join("")
  var batch = Batch.new(space, text.size, lines.size, format, group_by, seed, (at, edit into) => {
    into.copy_from(text.bytes[at..at + into.size])
  })

  var buffer = List.filled(step + block_size, u8(0)), output = List<u8>()
  expect batch.choose(lines.size + 1) == lines.size
  while batch.has_chosen() {
    size = batch.gather(edit buffer)
    expect size == step or not batch.has_chosen()
    output.extend(buffer[..size])
  }

  expect batch.space.size <= max(max_space(text.size, lines.size, group_by), 5000)
  output
}

test "a batch is the plain shuffle of its lines, whatever its space held before" (
  lengths: List<u8>,
  seed: u64,
  stale: u8,
  step: u8,
) {
  var lines = List.filled_by(lengths.size, i => "{"{i},".repeat(lengths[i] % 40)}\n")
  output = shuffled(lines, none, seed, List.filled(5000, stale), Int(step) + 1)

  var rng = random.new(seed)
  rng.shuffle(edit lines)
  expect output == lines.join("").bytes
}

const first_field = Field { number: 1, format: :lines(',') }

fn plain_group_shuffle(lines: [Text], seed: u64) -> Text {
  var lists = lines.group_by(line => "{line.cut(',').0}").values(), rng = random.new(seed)
  _ = field.new_salt(edit rng)
  rng.shuffle(edit lists)
  lists.flatten().join("")
}

test "shuffling groups is shuffling a list of lists" (numbers: List<u8>, seed: u64, stale: u8) {
  lines = List.filled_by(numbers.size, at => "{numbers[at] % 6},{at}\n")
  expect shuffled(lines, first_field, seed, List.filled(5000, stale), 100)
    == plain_group_shuffle(lines, seed).bytes
}

test "groups are shuffled as lists are, across several reads and as their hash table grows" {
  keys = each(50, 2000)
  lines = List.filled_by(3000, at => {
    "{at % keys},{"x".repeat(if at == 1500 { 2 * read_step } else { at % 300 })}\n"
  })

  expect shuffled(lines, first_field, 1, [], 4096) == plain_group_shuffle(lines, 1).bytes
}

// Some rows are longer than a read. Their keys are few, and are spelled in any way.
fn any_rows(count: Size, longest: Int, edit rng: random.Rng) -> List<Text> {
  keys = List.filled_by(8, _ => plain_csv.any_value(1 << rng.below(6), edit rng))
  List.filled_by(count, _ => {
    plain_csv.row_of([plain_csv.any_value(longest, edit rng), keys[rng.below(keys.size)]], edit rng)
  })
}

fn check_table(rows: [Text], seed: u64, step: Size) {
  var rng = random.new(seed), plain = copy rows
  rng.shuffle(edit plain)
  expect shuffled(rows, none, seed, [], step, :csv(',')) == plain.join("").bytes

  var lists = rows.group_by(row => plain_csv.parse(row).rows[0].values[1]).values()
  rng = random.new(seed)
  _ = field.new_salt(edit rng)
  rng.shuffle(edit lists)
  by = Field { number: 2, format: :csv(',') }
  expect shuffled(rows, by, seed, [], step, :csv(',')) == lists.flatten().join("").bytes
}

test "a CSV batch is the plain shuffle of its rows, or of their groups by value" (
  seed: u64,
  step: u8,
) {
  var rng = random.new(seed)
  check_table(any_rows(rng.below(60), 1 << rng.below(8), edit rng), seed, Int(step) + 1)
}

test "a CSV batch is the plain shuffle of its rows when its reads end inside quotes" {
  var rng = random.new(1)
  check_table(any_rows(12, read_step, edit rng), 1, 4096)
}
