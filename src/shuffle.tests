import io
import random
import siphash
import system { FakeDisk }
import ./checker { BadQuote }
import ./field { MissingField }
import ./origin { Origin }
import ./plain_csv
import ./plan { Plan }
import ./quotes { Format }

with Fs, Disk, FileInfo, FileControl = FakeDisk.new(), Stdin = system.FakeStdin.new("")

// Plans this small make a few records take every path.
type Room = Int where 1 <= it <= 800
type ChunkSize = Int where 1 <= it <= 600
type Window = Int where 1 <= it <= 50
type Piles = Int where 2 <= it <= 10
type Buffer = Int where 0 <= it <= 40
type Cores = Int where 1 <= it <= 8

data SmallPlan {
  room: Room,
  chunk: ChunkSize,
  window: Window,
  parcel: ChunkSize,
  max_piles: Piles,
  pile_buffer: Buffer,
  cores: Cores,
}

// Such a plan may take a file for each record at each level, so thousands would take minutes.
type Lengths = List<u8> where it.size <= 100
type Shapes = List<(u8, u8)> where it.size <= 100

fn SmallPlan.plan(self) -> Plan {
  Plan {
    room: @room,
    chunk: @chunk,
    window: @window,
    parcel: @parcel,
    max_piles: @max_piles,
    pile_buffer: @pile_buffer,
    cores: @cores,
  }
}

// It has up to eight times the room.
fn SmallPlan.roomier_plan(self, roominess: u8) -> Plan {
  Plan { ..@plan(), room: @room * (1 + Int(roominess % 8)) }
}

// A few dozen records keep all four of its cores busy.
const tiny_plan = Plan {
  room: 500,
  chunk: 16,
  window: 16,
  parcel: 16,
  max_piles: 4,
  pile_buffer: 8,
  cores: 4,
}

shared port Written = Shelf<List<List<Text>>>

// Signals are caught during a shielded step, so a write that stalled then couldn't be ended. Every
// test here checks that none is made.
shared port Watch = ShieldState { set, is_up }
with Watch = ShieldState {}

type ShieldState { is_raised: Bool = false }

fn ShieldState.set(edit self, is_raised: Bool) { @is_raised = is_raised }
fn ShieldState.is_up(self) -> Bool { @is_raised }

type WatchedShield {}

WatchedShield is Shield {
  fn cover<E>(self, step: fn() fails E) fails E {
    Watch.set(true)
    _ = tasks.sleep(2ms)
    step()
    Watch.set(false)
  }
}

// Every input here has this header, and every part is checked for it.
const names = "id,key\n"

fn send_input(seed: u64, settings: Settings) {
  var origin = Origin.of_stream(io.reader("in"))
  header = Header.read(edit origin, false, settings.format, ".")
  send(header, Inputs.only(origin), seed, settings, WatchedShield {})
}

// Returns the parts that end at `ends`. If `is_grouped`, the key is the second of the fields that
// commas divide.
fn parts_of(
  records: [Text],
  seed: u64,
  plan: Plan,
  is_grouped: Bool,
  ends: [Int],
  is_csv: Bool = false,
) -> List<List<Text>> {
  Fs.files["in"] = concat([names, records.join("")])
  format: Format = if is_csv { :csv(',') } else { :lines(',') }
  settings = Settings { plan, format, key: if is_grouped { 2 } else { none }, temp_folder: "." }
  with Written = shelf.new<List<List<Text>>>(tasks.Notify.new()) {
    outlet.connect(
      () => send_input(seed, settings),
      () => {
        var shuffle = outlet.Shuffled.new(_ => ends.map(end => Size(end)))
        expect shuffle.records == records.size
        Written.put(0, ends.map(end => next_part(edit shuffle, end, is_csv)))
      },
    )

    shelf.wait_for(Written, 0)
  }
}

fn next_part(edit shuffle: outlet.Shuffled, end: Size, is_csv: Bool = false) -> List<Text> {
  var output = List<u8>()
  is_whole = shuffle.ends.size == 1
  shuffle.write_until(end, bytes => {
    // The header's write is slow, so that a step could begin meanwhile. An empty part's has no
    // parcel to wait for, but parts are never written to a stream.
    if output.is_empty() { _ = tasks.sleep(1ms) }
    if is_whole or not output.is_empty() { expect not Watch.is_up() }
    output.extend(bytes)
  })

  expect output.starts_with(names)
  records = output[names.size..]
  if not is_csv {
    return records.split_inclusive('\n').map(record => record.utf8_lossy())
  }

  // Each part is a table in its own right.
  rows = plain_csv.parse(records.utf8_lossy()).rows.map(row => row.text)
  expect rows.join("").bytes == records
  rows
}

fn shuffled(records: [Text], seed: u64, plan: Plan, is_grouped: Bool) -> List<Text> {
  parts_of(records, seed, plan, is_grouped, [records.size]).flatten()
}

fn key_of(record: Str) -> Text { record.trim_end().split(',').get(1) else panic("no key") }

fn csv_key_of(row: Str) -> Text { plain_csv.parse(row).rows[0].values[1] }

// The spec's method, on lists in memory. It makes the same random choices as the program.
fn model(
  groups: [List<Text>],
  seed: u64,
  plan: Plan,
  is_grouped: Bool,
  depth: Int,
  key_in: fn(Str) -> Text,
) -> List<Text> {
  var rng = random.new(seed)
  cost = groups.flatten().sum(record => 2 * record.size + if is_grouped { 40 } else { 8 })
  if cost <= plan.room or groups.size == 1 {
    var order = copy groups
    if is_grouped { _ = model_salt(edit rng) }
    rng.shuffle(edit order)
    return order.flatten()
  }

  count = if depth == 0 { plan.max_piles } else { min(cost / plan.room * 8, plan.max_piles) }
  seeds = List.filled_by(count, _ => rng.next())
  var piles = List.filled(count, List<List<Text>>()), joined = List<Text>()
  if is_grouped {
    salt = model_salt(edit rng)
    for group in groups {
      var key_rng = random.new(siphash.siphash13(salt, 0, key_in(group[0])))
      piles[key_rng.below(count)].push(group)
    }
  } else {
    for group in groups { piles[rng.below(count)].push(group) }
  }

  for i, pile in reverse piles {
    joined.append(model(pile, seeds[i], plan, is_grouped, depth + 1, key_in))
  }

  joined
}

fn model_salt(edit rng: random.Rng) -> [u8; 16] {
  var salt = [u8(0); 16]
  salt.copy_from(concat([rng.next().le_bytes(), rng.next().le_bytes()]))
  salt
}

// Puts each group in the part where it begins.
fn divided(
  whole: [Text],
  ends: [Int],
  is_grouped: Bool,
  key_in: fn(Str) -> Text,
) -> List<List<Text>> {
  var parts = List.filled(ends.size, List<Text>()), position = 0
  for group in whole.chunks_by(record => if is_grouped { key_in(record) } else { record }) {
    parts[ends.count(end => end <= position)].extend(group)
    position += group.size
  }

  parts
}

// Checks that the parts are the model's, and returns them. For CSV, the model goes by the rows'
// sizes and their keys' values.
fn check_parts(
  records: [Text],
  seed: u64,
  plan: Plan,
  is_grouped: Bool,
  ends: [Int],
  is_csv: Bool = false,
) -> List<List<Text>> {
  key_in: fn(Str) -> Text = if is_csv { csv_key_of } else { key_of }
  groups: List<List<Text>> = if is_grouped {
    records.group_by(record => key_in(record)).values()
  } else {
    records.map(record => [record])
  }

  whole = model(groups, seed, plan, is_grouped, 0, key_in)
  parts = parts_of(records, seed, plan, is_grouped, ends, is_csv)
  expect parts == divided(whole, ends, is_grouped, key_in)
  parts
}

// Checks that an output in one piece is the model's, and returns it.
fn check_order(records: [Text], seed: u64, plan: Plan, is_grouped: Bool) -> List<Text> {
  check_parts(records, seed, plan, is_grouped, [records.size]).flatten()
}

// The ends of parts that are made by so many cuts at random.
fn any_ends(records: Size, cuts: Size, edit rng: random.Rng) -> List<Int> {
  List.filled_by(cuts, _ => rng.below(records + 1)).sorted() + [records]
}

test "the output is the input's records, in the model's order" (
  lengths: Lengths,
  seed: u64,
  small: SmallPlan,
) {
  set_time_limit(120s)
  records = List.filled_by(lengths.size, i => "{"{i},".repeat(lengths[i] % 30)}\n")
  expect check_order(records, seed, small.plan(), is_grouped: false).sorted() == records.sorted()
}

test "thousands of records get through a dozen levels of piles" {
  set_time_limit(120s)
  plan = Plan { ..tiny_plan, room: 2, max_piles: 2, pile_buffer: 64, cores: 2 }
  records = List.filled_by(2079, i => "{i}\n")
  expect check_order(records, 2, plan, is_grouped: false).sorted() == records.sorted()
}

// Records that all differ, with a few keys of several lengths, in the last field or not.
fn keyed_records(shapes: [(u8, u8)]) -> List<Text> {
  List.filled_by(shapes.size, i => {
    (key, padding) = shapes[i]
    "{i}{"x".repeat(padding % 50)},{"k".repeat(key % 7 * 9)}{["\n", "\r\n", ",z\n"][padding % 3]}"
  })
}

test "each group comes out whole and in its old order, where the model puts it" (
  shapes: Shapes,
  seed: u64,
  small: SmallPlan,
) {
  set_time_limit(120s)
  records = keyed_records(shapes)
  output = check_order(records, seed, small.plan(), is_grouped: true)
  expect output.chunks_by(key_of).map(run => copy run).sorted()
    == records.group_by(key_of).values().sorted()
}

test "parts join into the whole order, and each group is in the part where it begins" (
  shapes: Shapes,
  cuts: List<u8>,
  is_grouped: Bool,
  seed: u64,
  small: SmallPlan,
) {
  set_time_limit(120s)
  records = keyed_records(shapes)
  ends = cuts.map(cut => Int(cut) % (records.size + 1)).sorted() + [records.size]
  whole = shuffled(records, seed, small.plan(), is_grouped)
  expect parts_of(records, seed, small.plan(), is_grouped, ends)
    == divided(whole, ends, is_grouped, key_of)
}

test "busy groups are where the model puts them, and in one part, at any depth" (
  seed: u64,
  small: SmallPlan,
  roominess: u8,
  cut: u8,
) {
  set_time_limit(120s)
  var rng = random.new(seed)
  records = List.filled_by(150, i => "{i},{rng.below(1 + rng.below(4).pow(3))}\n")
  ends = [Int(cut % 151), 150]
  _ = check_parts(records, seed, small.roomier_plan(roominess), is_grouped: true, ends: ends)
}

// Plans for thousands of records. A chunk or a batch then has many strides of keys and many blocks,
// a table of groups fills up, and loaders take turns.
type Scale = Int where 0 <= it <= 5

data MediumPlan { room: Scale, chunk: Scale, parcel: Scale, piles: Scale, cores: Cores }

fn MediumPlan.plan(self) -> Plan {
  Plan {
    room: 15_000 << @room,
    chunk: 1000 << @chunk,
    window: 200,
    parcel: 300 << @parcel,
    max_piles: min(3 << @piles, 128),
    pile_buffer: 1024,
    cores: @cores,
  }
}

// The lower keys are much busier, and a few keys and records are long.
fn skewed_records(count: Size, keys: Int, edit rng: random.Rng) -> List<Text> {
  List.filled_by(count, i => {
    key = rng.below(keys).pow(3) / keys.pow(2)
    padding = "x".repeat(rng.below(if rng.below(50) == 0 { 600 } else { 8 }))
    "{i}{padding},{"k".repeat(key * 13 % 70 * (key % 2))}{key}{["\n", "\r\n", ",z\n"][i % 3]}"
  })
}

test "thousands of records come out in the model's order, and in the right parts" (
  seed: u64,
  medium: MediumPlan,
  variety: Scale,
  is_grouped: Bool,
) {
  set_time_limit(120s)
  var rng = random.new(seed)
  records = skewed_records(500 + rng.below(4500), 6.pow(variety + 1), edit rng)
  _ = check_parts(records, seed, medium.plan(), is_grouped, any_ends(records.size, 4, edit rng))
}

test "records that are stored and read back in several pieces come out unchanged" {
  set_time_limit(120s)
  is_grouped = each(false, true)
  var records = List.filled_by(400, i => "{i},{if i % 4 == 0 { i } else { 1 }}\n")
  for at in [0, 1, 2, 399] {
    records[at] = "{List.filled_by(25_000 + at, i => "{i + at}").join(" ")},{min(at, 1)}\n"
  }

  plan = MediumPlan { room: 0, chunk: 3, parcel: 5, piles: 1, cores: 2 }.plan()
  _ = check_order(records, 1, plan, is_grouped)
}

test "the order doesn't depend on how the cores' steps fall among one another" {
  set_time_limit(120s)
  is_grouped = each(false, true)
  records = List.filled_by(40, i => "{i},{i * i % 17}\n")
  simulate(only: [], () => { _ = check_order(records, 5, tiny_plan, is_grouped) })
}

test "a record that lacks the field is refused by its line number" (small: SmallPlan) {
  records: List<Text> = ["a,1\n", "b,2\n", "a long record with one field\n", "\n"]
  expect shuffled(records, 1, small.plan(), is_grouped: true) fails MissingField {
    line: 3,
    field: 2,
  }
}

test "the first record among thousands that lacks the field is the one that's refused" (
  seed: u64,
  medium: MediumPlan,
) {
  set_time_limit(120s)
  var rng = random.new(seed), records = skewed_records(3000, 100, edit rng)
  bad = [rng.below(3000), rng.below(3000)]
  for at in bad { records[at] = "no key\n" }
  _ = shuffled(records, seed, medium.plan(), is_grouped: true) catch MissingField(missing) {
    expect missing.line == min(bad[0], bad[1]) + 1
    return
  }

  panic("nothing was refused")
}

// The keys are uneven and spelled in any way, and a few rows are long.
fn any_table(count: Size, keys: Int, edit rng: random.Rng) -> List<Text> {
  values = List.filled_by(keys, _ => plain_csv.any_value(1 << rng.below(7), edit rng))
  List.filled_by(count, i => {
    note = plain_csv.any_value(if rng.below(50) == 0 { 600 } else { 12 }, edit rng)
    fields: List<Text> = ["{note}{i}", values[rng.below(keys).pow(3) / keys.pow(2)], note]
    plain_csv.row_of(fields[..2 + i % 2], edit rng)
  })
}

fn check_table(rows: [Text], seed: u64, plan: Plan, is_grouped: Bool, edit rng: random.Rng) {
  _ = check_parts(rows, seed, plan, is_grouped, any_ends(rows.size, 3, edit rng), is_csv: true)
}

test "CSV rows come out whole, where the model puts lines with their sizes and keys" (
  seed: u64,
  small: SmallPlan,
  roominess: u8,
  is_grouped: Bool,
) {
  set_time_limit(120s)
  var rng = random.new(seed)
  rows = any_table(rng.below(80), 1 + rng.below(12), edit rng)
  check_table(rows, seed, small.roomier_plan(roominess), is_grouped, edit rng)
}

test "thousands of CSV rows come out whole, where the model puts them" (
  seed: u64,
  medium: MediumPlan,
  variety: Scale,
  is_grouped: Bool,
) {
  set_time_limit(120s)
  var rng = random.new(seed)
  rows = any_table(500 + rng.below(2000), 3.pow(variety + 1), edit rng)
  check_table(rows, seed, medium.plan(), is_grouped, edit rng)
}

test "CSV rows keep the model's order, however the cores' steps fall among one another" {
  set_time_limit(120s)
  is_grouped = each(false, true)
  plan = Plan { ..tiny_plan, room: 900, chunk: 32, parcel: 32 }
  simulate(only: [], () => {
    var rng = random.new(1)
    check_table(any_table(20, 8, edit rng), 5, plan, is_grouped, edit rng)
  })
}

test "a CSV table's first fault is the one that's refused, in any plan" (
  seed: u64,
  medium: MediumPlan,
) {
  set_time_limit(120s)
  var rng = random.new(seed), rows = any_table(1000, 10, edit rng)
  (short, bad) = (rng.below(500) * 2, rng.below(500) * 2 + 1)
  (rows[short], rows[bad]) = ("\"no,\nkey\"\n", "a,\"b\n\"c\n")
  line = 1 + rows[..min(short, bad)].join("").count("\n")
  _ = parts_of(rows, seed, medium.plan(), true, [1000], is_csv: true) catch e {
    if short < bad {
      expect e is MissingField(missing) and missing.line == line
    } else {
      expect e is BadQuote(quote) and quote.line == line
    }

    return
  }

  panic("nothing was refused")
}

// Pearson's statistic for how evenly 1,200 seeds fall among the 24 orders of four things.
fn unevenness(records: [Text], room: Size, is_grouped: Bool) -> F64 {
  plan = Plan { room, chunk: 8, window: 8, parcel: 16, max_piles: 3, pile_buffer: 64 }
  var counts = Map<Text, Int>()
  for seed in 0..1200 {
    counts.increment(shuffled(records, u64(seed), plan, is_grouped).join(""))
  }

  expect counts.size == 24

  counts.values().sum(count => (F64(count) - 50.0).powi(2) / 50.0)
}

// A fair shuffle is under this 999 times in 1,000. The seeds are fixed, so no test is flaky.
const fair_limit = 49.7

test "every order is as likely as any other, in memory, in piles and in piles of piles" {
  set_time_limit(120s)
  records: List<Text> = ["a\n", "b\n", "c\n", "a much longer one\n"]
  expect unevenness(records, room: each(1000, 60, 26), is_grouped: false) < fair_limit
}

test "every order of groups is as likely as any other, whatever their sizes" {
  set_time_limit(120s)
  records: List<Text> = ["1,a\n", "2,b\n", "3,a\n", "4,\n", "5,d\n", "6,a\n", "7,b\n"]
  expect unevenness(records, room: each(1000, 200, 100), is_grouped: true) < fair_limit
}

// Records of a few KB, in two fields or a thousand, of which any may be the key.
type Doublings = Int where 0 <= it <= 10
type Percentile = Int where 0 <= it <= 100

data Table { columns: Doublings, key_at: Percentile, key_size: Doublings, groups: Piles }

fn Table.key_field(self) -> Int { 1 + (1 << @columns) * @key_at / 100 }

fn Table.record(self, number: Int) -> Text {
  cell = "{"x".repeat((1024 >> @columns) * (1 + number % 2))},"
  before = @key_field() - 1
  key = "{"k".repeat(1 << @key_size)}{number % @groups}"
  "{cell.repeat(before)}{key},{cell.repeat((1 << @columns) - before)}{number}\n"
}

fn bytes_read() -> Int {
  Disk.read_at.calls.sum(call => if call.result is :ok(size) { size } else { 0 })
    + Disk.read_at_yielding.calls.sum(call => if call.result is :ok(size) { size } else { 0 })
}

test "what's read from the disk is in proportion to the input, whatever its records' shape" (
  table: Table,
  seed: u64,
  is_grouped: Bool,
) {
  set_time_limit(120s)
  input = List.filled_by(12, n => table.record(n)).join("")
  Fs.files["in"] = concat([names, input])
  key: Int? = if is_grouped { table.key_field() } else { none }
  plan = Plan { room: 3000, chunk: 500, window: 200, max_piles: 16, pile_buffer: 1024 }
  settings = Settings { plan, format: :lines(','), key, temp_folder: "." }
  outlet.connect(
    () => send_input(seed, settings),
    () => {
      var shuffle = outlet.Shuffled.new(total => [total])
      expect next_part(edit shuffle, 12).size == 12
    },
  )

  // Each level of piles reads a long record a few times. Looking for busy groups takes 64 samples,
  // which overlap in piles as small as these.
  expect 2 * input.size <= bytes_read() <= 100 * input.size
}
