import io
import random
import system { FakeDisk }
import ./plan { Plan }
import ./source { Source }

with Fs, Disk, FileInfo, FileControl = FakeDisk.new(), Stdin = system.FakeStdin.new("")

// Plans this small make a few records take every path.
type Room = Int where 1 <= it <= 400
type Window = Int where 1 <= it <= 50
type Piles = Int where 2 <= it <= 10
type Buffer = Int where 0 <= it <= 40
data SmallPlan { room: Room, window: Window, max_piles: Piles, pile_buffer: Buffer }

fn SmallPlan.plan(self) -> Plan {
  Plan { room: @room, window: @window, max_piles: @max_piles, pile_buffer: @pile_buffer }
}

fn shuffled(records: [Text], seed: u64, plan: Plan) -> List<Text> {
  Fs.files["in"] = copy records.join("").bytes
  var shuffle = Shuffle.new(Source.new(io.reader("in")), seed, Settings { plan, temp_folder: "." })
  var output = List<u8>()
  shuffle.write(bytes => output.extend(bytes))
  output.split_inclusive('\n').map(record => record.utf8_lossy())
}

// The spec's method, on lists in memory. It makes the same random choices as the program.
fn model(records: [Text], seed: u64, plan: Plan, is_input: Bool = true) -> List<Text> {
  var rng = random.new(seed)
  cost = records.sum(record => record.size + 8)
  if cost <= plan.room or records.size <= 1 {
    var order = copy records
    rng.shuffle(edit order)
    return order
  }

  count = if is_input { plan.max_piles } else { min(cost / plan.room * 8, plan.max_piles) }
  seeds = List.filled_by(count, _ => rng.next())
  var piles = List.filled(count, List<Text>()), joined = List<Text>()
  for record in records { piles[rng.below(count)].push(record) }
  for i, pile in reverse piles { joined.append(model(pile, seeds[i], plan, is_input: false)) }
  joined
}

test "the output is the input's records, in the model's order" (
  lengths: List<u8>,
  seed: u64,
  small: SmallPlan,
) {
  records = List.filled_by(lengths.size, i => "{"{i},".repeat(lengths[i] % 30)}\n")
  output = shuffled(records, seed, small.plan())
  expect output.sorted() == records.sorted()
  expect output == model(records, seed, small.plan())
}

// Pearson's statistic for how evenly `seeds` seeds fall among the 24 orders of four things.
fn unevenness(records: [Text], plan: Plan, seeds: Int) -> F64 {
  var counts = Map<Text, Int>()
  for seed in 0..seeds {
    counts.increment(shuffled(records, u64(seed), plan).join(""))
  }

  expect counts.size == 24

  expected = F64(seeds) / 24.0
  counts.values().sum(count => (F64(count) - expected).powi(2) / expected)
}

// A fair shuffle is under this 999 times in 1,000. The seeds are fixed, so no test is flaky.
const fair_limit = 49.7

test "every order is as likely as any other, in memory, in piles and in piles of piles" {
  set_time_limit(120s)
  plan = Plan { room: each(1000, 40, 20), window: 8, max_piles: 3, pile_buffer: 64 }
  expect unevenness(["a\n", "b\n", "c\n", "a much longer one\n"], plan, 1200) < fair_limit
}
