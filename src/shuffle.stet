// Shuffles more records than memory holds. Each record goes to a pile that's chosen at random, each
// pile is shuffled in the same way, and the piles are joined. No record is treated differently from
// any other, so every order is equally likely (Rao, 1961, and Sandelius, 1962).
//
// With groups, a key chooses the pile for all of its records. A pile keeps its records in the order
// that they came, so a group's order survives any number of scatters.
import io
import random
import tasks
import ./batch { Batch, Outflow }
import ./field { Field, MissingField }
import ./lines
import ./pile { Pile }
import ./plan { PileCount, Plan }
import ./source { Source }

// The most that's reserved for the workspace at the start. The system may refuse a reservation
// that's larger than the machine, though the input would never have used it. A list of this size
// was measured to grow in place, so a larger workspace leaves no old copy behind either.
const max_reserved = 256 << 20

pub data Settings { plan: Plan, group_by: Field?, temp_folder: Path }

pub data Stopped {}

pub Stopped is Shown {
  fn text(self) -> LogLine { "it was stopped" }
}

// Each pile has its own seed, so its order doesn't depend on when it's shuffled.
data Waiting { pile: Pile, seed: u64 }

// A shuffle that has read all of its input. What's left to write is `ready` and then `waiting`,
// each from its last item to its first. Every batch and every scatter uses the one `workspace`,
// since memory that's freed may stay resident, beside whatever is allocated next.
pub type Shuffle {
  settings: Settings,
  workspace: List<u8>,
  out: Outflow,
  ready: Batch? = none,
  waiting: List<Waiting> = [],
  pub readonly records: Size,
  written: Size = 0,
}

pub fn Shuffle.new(take input: Source, seed: u64, settings: Settings) -> Shuffle {
  var source = input, workspace = List<u8>()
  plan = settings.plan
  workspace.reserve_exact(min(plan.room, max_reserved))
  limit = plan.max_read_ahead()
  if source.holds_all(edit workspace, limit, (bytes, records) => settings.fits(bytes, records)) {
    (size, records) = (workspace.size, lines.count(workspace))
    all = Batch.new(workspace, size, records, settings.group_by, seed, (_, _) => {})
    Shuffle { settings, workspace: [], out: Outflow.new(plan.window), records, ready: all }
  } else {
    workspace.grow_to(plan.scatter_cost(workspace.size), 0)

    // A file's size doesn't choose the number of piles, since a pipe has to get the same order.
    piles = scatter(edit source, plan.max_piles, seed, settings, edit workspace)
    records = piles.sum(waiting => waiting.pile.records)
    Shuffle { settings, workspace, out: Outflow.new(plan.window), records, waiting: piles }
  }
}

// Passes whole groups to `add`, in their shuffled order, until at least `end` records have been
// written by this call and the earlier ones.
pub fn Shuffle.write_until<E>(edit self, end: Size, add: fn([u8]) fails E | io.Error) {
  require end <= @records
  claim if succeeds { @written >= end }

  while @written < end {
    // Nothing else in this loop has to wait, so it might not notice a signal until the end.
    if not tasks.yield_now() { fail Stopped {} }

    if edit @ready is some(next) and next.records > 0 {
      @written += next.write(end - @written, edit @out, add)
    } else if @ready.take() is some(done) {
      @workspace = done.into_space()
    } else {
      next = @waiting.pop() else panic("the piles hold every record that hasn't been written")
      if @settings.fits(next.pile.size, next.pile.records) {
        @ready = next.load(replace(edit @workspace, []), @settings.group_by)
      } else if @settings.is_one_group(next.pile, edit @workspace) {
        @out.flush(add)
        next.pile.write(add)
        @written += next.pile.records
      } else {
        count = @settings.plan.piles_for(@settings.cost_of(next.pile))
        var source = next.pile.source()
        @waiting.append(scatter(edit source, count, next.seed, @settings, edit @workspace))
      }
    }
  }

  @out.flush(add)
}

fn Waiting.load(self, take space: List<u8>, group_by: Field?) -> Batch {
  Batch.new(space, @pile.size, @pile.records, group_by, @seed, (at, edit into) => {
    @pile.read_at(at, edit into)
  })
}

fn Settings.cost_of(self, pile: Pile) -> Int { batch.cost(pile.size, pile.records, @group_by) }

fn Settings.fits(self, bytes: Size, records: Size) -> Bool {
  batch.cost(bytes, records, @group_by) <= @plan.room
}

// Scattering such a pile would never make it smaller, and it has only one order anyway.
fn Settings.is_one_group(self, pile: Pile, edit space: [u8]) -> Bool {
  pile.records == 1
    or (@group_by is some(by) and pile.has_one_key(by, edit space, @plan.window, @temp_folder))
}

// Returns the piles that got any records. The piles' buffers go at the end of `space`, and the rest
// is lent to `source`.
fn scatter(
  edit source: Source,
  count: PileCount,
  seed: u64,
  settings: Settings,
  edit space: [u8],
) -> List<Waiting> {
  var rng = random.new(seed)
  var piles =
    List.filled_by(count, _ => Waiting { pile: Pile.new(settings.temp_folder), seed: rng.next() })

  size = settings.plan.pile_buffer
  space.edit_split(space.size - count * size, (input, buffers) => {
    if settings.group_by is some(by) {
      // There may be too many keys to remember their piles, so each key seeds its own choice. The
      // salt is new for each scatter, or keys that had shared a pile would share one again.
      salt = field.new_salt(edit rng)
      var line = 0
      source.each_record(edit input, settings.plan.window, settings.temp_folder, record => {
        line += 1
        key = by.find_in(record) else fail MissingField { line, field: by.number }
        var key_rng = random.new(field.hash(record, key, salt))
        at = key_rng.below(count)
        piles[at].pile.add(record, edit buffers[at * size..(at + 1) * size])
      })
    } else {
      source.each_record(edit input, settings.plan.window, settings.temp_folder, record => {
        at = rng.below(count)
        piles[at].pile.add(record, edit buffers[at * size..(at + 1) * size])
      })
    }

    for at in 0..count { piles[at].pile.flush(buffers[at * size..(at + 1) * size]) }
  })

  piles.retain(waiting => waiting.pile.records > 0)
  piles
}
