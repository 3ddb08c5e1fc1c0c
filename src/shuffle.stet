// Shuffles more records than memory holds. Each record goes to a pile that's chosen at random, each
// pile is shuffled in the same way, and the piles are joined. No record is treated differently from
// any other, so every order is equally likely (Rao, 1961, and Sandelius, 1962).
//
// With groups, a key chooses the pile for all of its records. A pile keeps its records in the order
// that they came, so a group's order survives any number of scatters.
import io
import parallel
import random
import tasks
import ./batch { Batch }
import ./field { Field, MissingField }
import ./lines
import ./pile { Pile }
import ./plan { PileCount, Plan }
import ./source { Source }

// The most that's reserved for the workspace at the start. The system may refuse a reservation
// that's larger than the machine, though the input would never have used it. A list of this size
// was measured to grow in place, so a larger workspace leaves no old copy behind either.
const max_reserved = 256 << 20

pub data Settings { plan: Plan, group_by: Field?, temp_folder: Path }

pub data Stopped {}

pub Stopped is Shown {
  fn text(self) -> LogLine { "it was stopped" }
}

// Each pile has its own seed, so its order doesn't depend on when it's shuffled.
data Waiting { pile: Pile, seed: u64 }

// A shuffle that has read all of its input. What's left to write is `ready` and then `waiting`,
// each from its last item to its first. Every batch and every scatter uses the one `workspace`,
// since memory that's freed may stay resident, beside whatever is allocated next.
pub type Shuffle {
  settings: Settings,
  workspace: List<u8>,
  ready: List<Batch> = [],
  waiting: List<Waiting> = [],
  pub readonly records: Size,
  written: Size = 0,
}
  // For a plan that comes from a budget, the larger of these is the room.
  claim @workspace.size
    <= max(@settings.plan.room, @settings.plan.scatter_cost(@settings.plan.max_read_ahead()))

pub fn Shuffle.new(take input: Source, seed: u64, settings: Settings) -> Shuffle {
  var source = input, workspace = List<u8>()
  plan = settings.plan
  workspace.reserve_exact(min(plan.room, max_reserved))
  limit = plan.max_read_ahead()
  if source.holds_all(edit workspace, limit, (bytes, records) => settings.fits(bytes, records)) {
    all = Batch.new(0, workspace.size, lines.count(workspace), settings.group_by, seed)
    workspace.grow_to(batch.cost(workspace.size, all.records, settings.group_by), 0)
    all.shuffle(edit workspace)
    Shuffle { settings, workspace, records: all.records, ready: [all] }
  } else {
    workspace.grow_to(plan.scatter_cost(workspace.size), 0)

    // A file's size doesn't choose the number of piles, since a pipe has to get the same order.
    piles = scatter(edit source, plan.max_piles, seed, settings, edit workspace)
    records = piles.sum(waiting => waiting.pile.records)
    Shuffle { settings, workspace, records, waiting: piles }
  }
}

// Passes whole groups to `add`, in their shuffled order, until at least `end` records have been
// written by this call and the earlier ones.
pub fn Shuffle.write_until<E>(edit self, end: Size, add: fn([u8]) fails E | io.Error) {
  require end <= @records
  claim if succeeds { @written >= end }

  while @written < end {
    // Nothing else in this loop has to wait, so it might not notice a signal until the end.
    if not tasks.yield_now() { fail Stopped {} }

    if edit @ready.last() is some(next) {
      @written += next.write(@workspace, end - @written, add)
      if next.records == 0 { @ready.pop() }
    } else if @waiting.last() is some(next) and @settings.fits(next.pile.size, next.pile.records) {
      @make_batches()
    } else {
      next = @waiting.pop() else panic("the piles hold every record that hasn't been written")
      if @settings.is_one_group(next.pile, edit @workspace) {
        next.pile.write(add)
        @written += next.pile.records
      } else {
        count = @settings.plan.piles_for(@settings.cost_of(next.pile))
        var source = next.pile.source()
        @waiting.append(scatter(edit source, count, next.seed, @settings, edit @workspace))
      }
    }
  }
}

// Shuffles the next piles side by side, as many as fit. How many has no effect on the order.
fn Shuffle.make_batches(edit self) {
  var batches = List<Batch>(), bounds: List<Int> = [0], start: Size = 0
  while batches.size < @settings.plan.cores and @waiting.last() is some(next) {
    end = start + @settings.cost_of(next.pile)
    if end > @settings.plan.room { break }

    @workspace.grow_to(end, 0)
    next.pile.read_into(edit @workspace[start..start + next.pile.size])
    batches.push(Batch.new(start, next.pile.size, next.pile.records, @settings.group_by, next.seed))
    bounds.push(end)
    start = end
    _ = @waiting.pop()
  }

  parallel.parts(edit @workspace, bounds, (i, edit space) => batches[i].shuffle(edit space))
  @ready = batches.reversed()
}

fn Settings.cost_of(self, pile: Pile) -> Int { batch.cost(pile.size, pile.records, @group_by) }

fn Settings.fits(self, bytes: Size, records: Size) -> Bool {
  batch.cost(bytes, records, @group_by) <= @plan.room
}

// Scattering such a pile would never make it smaller, and it has only one order anyway.
fn Settings.is_one_group(self, pile: Pile, edit space: [u8]) -> Bool {
  pile.records == 1
    or (@group_by is some(by) and pile.has_one_key(by, edit space, @plan.window, @temp_folder))
}

// Returns the piles that got any records. The piles' buffers go at the end of `space`, and the rest
// is lent to `source`.
fn scatter(
  edit source: Source,
  count: PileCount,
  seed: u64,
  settings: Settings,
  edit space: [u8],
) -> List<Waiting> {
  var rng = random.new(seed)
  var piles =
    List.filled_by(count, _ => Waiting { pile: Pile.new(settings.temp_folder), seed: rng.next() })

  size = settings.plan.pile_buffer
  space.edit_split(space.size - count * size, (input, buffers) => {
    if settings.group_by is some(by) {
      // There may be too many keys to remember their piles, so each key seeds its own choice. The
      // salt is new for each scatter, or keys that had shared a pile would share one again.
      salt = field.new_salt(edit rng)
      var line = 0
      source.each_record(edit input, settings.plan.window, settings.temp_folder, record => {
        line += 1
        key = by.find_in(record) else fail MissingField { line, field: by.number }
        var key_rng = random.new(field.hash(record, key, salt))
        at = key_rng.below(count)
        piles[at].pile.add(record, edit buffers[at * size..(at + 1) * size])
      })
    } else {
      source.each_record(edit input, settings.plan.window, settings.temp_folder, record => {
        at = rng.below(count)
        piles[at].pile.add(record, edit buffers[at * size..(at + 1) * size])
      })
    }

    for at in 0..count { piles[at].pile.flush(buffers[at * size..(at + 1) * size]) }
  })

  piles.retain(waiting => waiting.pile.records > 0)
  piles
}
