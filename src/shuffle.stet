// Shuffles more records than memory holds. Each record goes to a pile that's chosen at random, each
// pile is shuffled in the same way, and the piles are joined. No record is treated differently from
// any other, so every order is equally likely (Rao, 1961, and Sandelius, 1962).
//
// With groups, a key chooses the pile for all of its records. A pile keeps its records in the order
// that they came, so a group's order survives any number of scatters.
//
// Two tasks share the work. One deals with the piles, and has other cores, the *loaders*, make them
// into batches. The other writes each batch, and gives its space back to its loader.
import cores
import io
import tasks
import ./batch { Batch, Outflow }
import ./field { MissingField }
import ./lines
import ./pile { Pile }
import ./plan { Plan, max_loaders }
import ./scatter
import ./choices { Settings }
import ./shelf { Shelf }
import ./source { Source }

// The most that's reserved for a space at the start. The system may refuse a reservation that's
// larger than the machine, though the input would never have used it. A list of this size was
// measured to grow in place, so a larger space leaves no old copy behind either.
const max_reserved = 256 << 20

// How much is written at a time. Its buffer is part of the program's 6 MB, and not of the budget.
const write_step = 256 * 1024

// What's ready to be written. A group that's too large for a batch takes the first loader's space
// along, so that only one such file is held open for the writer at a time.
type Parcel = shuffled(batch: Batch, loader: Int) | one_group(pile: Pile, space: List<u8>)

// Each loader's space, while it's free. It's used again and again, since memory that's freed may
// stay resident, beside whatever is allocated next.
locked port Spaces = Shelf<List<u8>>
const space_freed = tasks.Notify.new()
default Spaces = shelf.new<List<u8>>(space_freed)

// The parcels, by their place in the output.
locked port Parcels = Shelf<Parcel>
const parcel_made = tasks.Notify.new()
default Parcels = shelf.new<Parcel>(parcel_made)

// The number of records in the input.
locked port Total = Shelf<Size>
const input_read = tasks.Notify.new()
default Total = shelf.new<Size>(input_read)

// Shuffles the input while `write` runs, which has to call `Shuffle.new` and write every record.
// The input isn't opened before that call. Only one shuffle can run at a time.
pub fn run<E>(
  open: fn() -> Source fails io.Error,
  seed: u64,
  settings: Settings,
  write: concurrent fn() fails E | io.Error | MissingField | shelf.Stopped,
) {
  Spaces.clear()
  Parcels.clear()
  Total.clear()
  _ = tasks.all(() => deal(open, seed, settings), write)
}

// The writer's end of a shuffle that has read all of its input.
pub type Shuffle {
  out: Outflow,
  pub readonly records: Size,
  written: Size = 0,
  turn: Size = 0,  // The number of the next parcel.
}

pub fn Shuffle.new(step: Size = write_step) -> Shuffle {
  for loader in 0..max_loaders { Spaces.put(loader, []) }
  Shuffle { records: shelf.wait_for(Total, 0), out: Outflow.new(step) }
}

// Passes whole groups to `add`, in their shuffled order, until at least `end` records have been
// written by this call and the earlier ones.
pub fn Shuffle.write_until<E>(
  edit self,
  end: Size,
  add: fn([u8]) fails E | io.Error | shelf.Stopped,
) {
  require end <= @records
  claim if succeeds { @written >= end }

  while @written < end {
    match shelf.wait_for(Parcels, @turn) {
      :shuffled(whole, loader) => {
        var batch = whole
        @written += batch.write(end - @written, edit @out, bytes => {
          add(bytes)
          if not tasks.yield_now() { fail shelf.Stopped {} }
        })

        if batch.records > 0 {
          Parcels.put(@turn, :shuffled(batch, loader))
          continue
        }

        Spaces.put(loader, batch.into_space())
      }
      :one_group(pile, space) => {
        @out.flush(add)
        pile.file.read_with(add)
        @written += pile.records
        Spaces.put(0, space)
      }
    }

    @turn += 1
  }

  @out.flush(add)
}

// Reads the input, and makes all of it into parcels.
fn deal(open: fn() -> Source fails io.Error, seed: u64, settings: Settings) {
  plan = settings.plan
  var space = wait_for_space(0, plan), source = open()
  limit = plan.max_read_ahead()
  if source.holds_all(edit space, limit, (bytes, records) => settings.fits(bytes, records)) {
    (size, records) = (space.size, lines.count(space))
    all = Batch.new(space, size, records, settings.group_by, seed, (_, _) => {})
    Parcels.put(0, :shuffled(all, 0))
    Total.put(0, records)
  } else {
    // A file's size doesn't choose the number of piles, since a pipe has to get the same order.
    piles = scatter.into_piles(source, space, plan.max_piles, seed, settings)
    Spaces.put(0, space)
    Total.put(0, piles.sum(pile => pile.records))
    deal_piles(piles, settings)
  }
}

// Makes piles into parcels, from the last to the first.
fn deal_piles(take waiting: List<Pile>, settings: Settings) {
  var turn: Size = 0
  loop {
    too_large = waiting.find_last_where(next => not settings.fits(next.size, next.records))
    var fitting = waiting.split_off((too_large else -1) + 1)
    fitting.reverse()
    load_all(fitting, turn, settings)
    turn += fitting.size

    next = waiting.pop() else return
    if settings.is_one_group(next) {
      Parcels.put(turn, :one_group(next, wait_for_space(0, settings.plan)))
      turn += 1
    } else {
      count = settings.plan.piles_for(settings.cost_of(next))
      waiting.append(scatter.into_piles(next.source(), [], count, next.seed, settings))
    }
  }
}

// Makes a batch of each pile, several at a time. How many has no effect on the order.
fn load_all(piles: [Pile], first_turn: Size, settings: Settings) {
  loaders = min(min(settings.plan.loaders(), cores.count()), piles.size)
  if loaders <= 1 {
    for at, next in piles { load(next, 0, first_turn + at, settings) }
    return
  }

  needs = piles.map(next => batch.max_space(next.size, next.records, settings.group_by))
  loader_of = settings.plan.share_out(needs, loaders)

  // The first core is left to the writer.
  cores.each(
    1 + loaders,
    core => for at, next in piles {
      if core == 1 + loader_of[at] { load(next, loader_of[at], first_turn + at, settings) }
    },
  )
}

fn load(pile: Pile, loader: Int, turn: Size, settings: Settings) {
  space = wait_for_space(loader, settings.plan)
  loaded = Batch.new(
    space,
    pile.size,
    pile.records,
    settings.group_by,
    pile.seed,
    (at, edit into) => { pile.read_at(at, edit into) },
  )

  Parcels.put(turn, :shuffled(loaded, loader))
  pile.discard()
}

fn wait_for_space(loader: Int, plan: Plan) -> List<u8> {
  var space = shelf.wait_for(Spaces, loader)
  if space.is_empty() {
    space.reserve_exact(min(plan.max_space(loader), max_reserved))
  }

  space
}
