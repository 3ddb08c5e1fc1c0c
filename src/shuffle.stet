// Shuffles more records than memory holds. Each record goes to a pile that's chosen at random, each
// pile is shuffled in the same way, and the piles are joined. No record is treated differently from
// any other, so every order is equally likely (Rao, 1961, and Sandelius, 1962).
//
// With groups, a key chooses the pile for all of its records. A pile keeps its records in the order
// that they came, so a group's order survives any number of scatters.
//
// Two tasks share the work. One deals with the piles, and has other cores, the *loaders*, make them
// into batches. The other writes each batch, and gives its space back to its loader.
import cores
import io
import random
import tasks
import ./batch { Batch, Outflow }
import ./field { Field, MissingField }
import ./lines
import ./pile { Pile }
import ./plan { PileCount, Plan, max_loaders }
import ./shelf { Shelf }
import ./source { Source }

// The most that's reserved for a space at the start. The system may refuse a reservation that's
// larger than the machine, though the input would never have used it. A list of this size was
// measured to grow in place, so a larger space leaves no old copy behind either.
const max_reserved = 256 << 20

pub data Settings { plan: Plan, group_by: Field?, temp_folder: Path }

// Each pile has its own seed, so its order doesn't depend on when it's shuffled.
data Waiting { pile: Pile, seed: u64 }

// What's ready to be written. A group that's too large for a batch takes the first loader's space
// along, so that only one such file is held open for the writer at a time.
type Parcel = shuffled(batch: Batch, loader: Int) | one_group(pile: Pile, space: List<u8>)

// Each loader's space, while it's free. It's used again and again, since memory that's freed may
// stay resident, beside whatever is allocated next.
locked port Spaces = Shelf<List<u8>>
const space_freed = tasks.Notify.new()
default Spaces = shelf.new<List<u8>>(space_freed)

// The parcels, by their place in the output.
locked port Parcels = Shelf<Parcel>
const parcel_made = tasks.Notify.new()
default Parcels = shelf.new<Parcel>(parcel_made)

// The number of records in the input.
locked port Total = Shelf<Size>
const input_read = tasks.Notify.new()
default Total = shelf.new<Size>(input_read)

// Shuffles the input while `write` runs, which has to call `Shuffle.new` and write every record.
// The input isn't opened before that call. Only one shuffle can run at a time.
pub fn run<E>(
  open: fn() -> Source fails io.Error,
  seed: u64,
  settings: Settings,
  write: concurrent fn() fails E | io.Error | MissingField | shelf.Stopped,
) {
  Spaces.clear()
  Parcels.clear()
  Total.clear()
  _ = tasks.all(() => deal(open, seed, settings), write)
}

// The writer's end of a shuffle that has read all of its input.
pub type Shuffle {
  out: Outflow,
  pub readonly records: Size,
  written: Size = 0,
  turn: Size = 0,  // The number of the next parcel.
}

pub fn Shuffle.new(plan: Plan) -> Shuffle {
  for loader in 0..max_loaders { Spaces.put(loader, []) }
  Shuffle { records: shelf.wait_for(Total, 0), out: Outflow.new(plan.window) }
}

// Passes whole groups to `add`, in their shuffled order, until at least `end` records have been
// written by this call and the earlier ones.
pub fn Shuffle.write_until<E>(
  edit self,
  end: Size,
  add: fn([u8]) fails E | io.Error | shelf.Stopped,
) {
  require end <= @records
  claim if succeeds { @written >= end }

  while @written < end {
    match shelf.wait_for(Parcels, @turn) {
      :shuffled(whole, loader) => {
        var batch = whole
        @written += batch.write(end - @written, edit @out, bytes => {
          add(bytes)
          if not tasks.yield_now() { fail shelf.Stopped {} }
        })

        if batch.records > 0 {
          Parcels.put(@turn, :shuffled(batch, loader))
          continue
        }

        Spaces.put(loader, batch.into_space())
      }
      :one_group(pile, space) => {
        @out.flush(add)
        pile.write(add)
        @written += pile.records
        Spaces.put(0, space)
      }
    }

    @turn += 1
  }

  @out.flush(add)
}

// Reads the input, and makes all of it into parcels.
fn deal(open: fn() -> Source fails io.Error, seed: u64, settings: Settings) {
  plan = settings.plan
  var space = wait_for_space(0, plan), source = open()
  limit = plan.max_read_ahead()
  if source.holds_all(edit space, limit, (bytes, records) => settings.fits(bytes, records)) {
    (size, records) = (space.size, lines.count(space))
    all = Batch.new(space, size, records, settings.group_by, seed, (_, _) => {})
    Parcels.put(0, :shuffled(all, 0))
    Total.put(0, records)
  } else {
    space.grow_to(plan.scatter_cost(space.size), 0)

    // A file's size doesn't choose the number of piles, since a pipe has to get the same order.
    piles = scatter(edit source, plan.max_piles, seed, settings, edit space)
    Spaces.put(0, space)
    Total.put(0, piles.sum(waiting => waiting.pile.records))
    deal_piles(piles, settings)
  }
}

// Makes piles into parcels, from the last to the first.
fn deal_piles(take waiting: List<Waiting>, settings: Settings) {
  var turn: Size = 0
  loop {
    too_large =
      waiting.find_last_where(next => not settings.fits(next.pile.size, next.pile.records))
    var fitting = waiting.split_off((too_large else -1) + 1)
    fitting.reverse()
    load_all(fitting, turn, settings)
    turn += fitting.size

    next = waiting.pop() else return
    var space = wait_for_space(0, settings.plan)
    if settings.is_one_group(next.pile, edit space) {
      Parcels.put(turn, :one_group(take next.pile, space))
      turn += 1
    } else {
      count = settings.plan.piles_for(settings.cost_of(next.pile))
      var source = next.pile.source()
      waiting.append(scatter(edit source, count, next.seed, settings, edit space))
      Spaces.put(0, space)
    }
  }
}

// Makes a batch of each pile, several at a time. How many has no effect on the order.
fn load_all(piles: [Waiting], first_turn: Size, settings: Settings) {
  loaders = min(min(settings.plan.loaders(), cores.count()), piles.size)
  if loaders <= 1 {
    for at, next in piles { next.load(0, first_turn + at, settings) }
    return
  }

  needs = piles.map(next => batch.max_space(next.pile.size, next.pile.records, settings.group_by))
  loader_of = settings.plan.share_out(needs, loaders)

  // The first core is left to the writer.
  cores.each(
    1 + loaders,
    core => for at, next in piles {
      if core == 1 + loader_of[at] { next.load(loader_of[at], first_turn + at, settings) }
    },
  )
}

fn Waiting.load(self, loader: Int, turn: Size, settings: Settings) {
  space = wait_for_space(loader, settings.plan)
  loaded = Batch.new(
    space,
    @pile.size,
    @pile.records,
    settings.group_by,
    @seed,
    (at, edit into) => { @pile.read_at(at, edit into) },
  )

  Parcels.put(turn, :shuffled(loaded, loader))
  @pile.discard()
}

fn wait_for_space(loader: Int, plan: Plan) -> List<u8> {
  var space = shelf.wait_for(Spaces, loader)
  if space.is_empty() {
    space.reserve_exact(min(plan.max_space(loader), max_reserved))
  }

  space
}

fn Settings.cost_of(self, pile: Pile) -> Int { batch.cost(pile.size, pile.records, @group_by) }

fn Settings.fits(self, bytes: Size, records: Size) -> Bool {
  batch.cost(bytes, records, @group_by) <= @plan.room
}

// Scattering such a pile would never make it smaller, and it has only one order anyway.
fn Settings.is_one_group(self, pile: Pile, edit space: [u8]) -> Bool {
  pile.records == 1
    or (@group_by is some(by) and pile.has_one_key(by, edit space, @plan.window, @temp_folder))
}

// Returns the piles that got any records. The piles' buffers go at the end of `space`, and the rest
// is lent to `source`.
fn scatter(
  edit source: Source,
  count: PileCount,
  seed: u64,
  settings: Settings,
  edit space: [u8],
) -> List<Waiting> {
  var rng = random.new(seed)
  var piles =
    List.filled_by(count, _ => Waiting { pile: Pile.new(settings.temp_folder), seed: rng.next() })

  size = settings.plan.pile_buffer
  space.edit_split(space.size - count * size, (input, buffers) => {
    if settings.group_by is some(by) {
      // There may be too many keys to remember their piles, so each key seeds its own choice. The
      // salt is new for each scatter, or keys that had shared a pile would share one again.
      salt = field.new_salt(edit rng)
      var line = 0
      source.each_record(edit input, settings.plan.window, settings.temp_folder, record => {
        line += 1
        key = by.find_in(record) else fail MissingField { line, field: by.number }
        var key_rng = random.new(field.hash(record, key, salt))
        at = key_rng.below(count)
        piles[at].pile.add(record, edit buffers[at * size..(at + 1) * size])
      })
    } else {
      source.each_record(edit input, settings.plan.window, settings.temp_folder, record => {
        at = rng.below(count)
        piles[at].pile.add(record, edit buffers[at * size..(at + 1) * size])
      })
    }

    for at in 0..count { piles[at].pile.flush(buffers[at * size..(at + 1) * size]) }
  })

  piles.retain(waiting => waiting.pile.records > 0)
  piles
}
