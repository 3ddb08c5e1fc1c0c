// Shuffles more records than memory holds. Each record goes to a pile that's chosen at random, each
// pile is shuffled in the same way, and the piles are joined. No record is treated differently from
// any other, so every order is equally likely (Rao, 1961, and Sandelius, 1962).
//
// With groups, a key chooses the pile for all of its records. A pile keeps its records in the order
// that they came, so a group's order survives any number of scatters.
//
// Two tasks share the work. One deals with the piles, and has other cores, the *loaders*, make them
// into batches and gather their records. The other writes what they send.
import cores
import random
import tasks
import ./batch { Batch }
import ./busy
import ./field
import ./header { Header }
import ./inputs { Inputs }
import ./keys
import ./lines
import ./open_files
import ./outlet { Outlet, Position }
import ./pile { Pile }
import ./plan { Plan }
import ./quotes { Quoting }
import ./scatter
import ./settings { Settings }
import ./shelf { Shelf }
import ./signals { Shield }
import ./source { Source }

// The most that's reserved for a space at the start. The system may refuse a reservation that's
// larger than the machine, though the input would never have used it. A list of this size was
// measured to grow in place, so a larger space leaves no old copy behind either.
const max_reserved = 256 << 20

// Each loader's space, while it's free. It's used again and again, since memory that's freed may
// stay resident, beside whatever is allocated next.
locked port Spaces = Shelf<List<u8>>
const space_freed = tasks.Notify.new()
default Spaces = shelf.new<List<u8>>(space_freed)

// Shuffles the records that follow `header`, and sends both to the outlet. Call it inside
// `outlet.connect`.
pub fn send(
  take header: Header,
  take inputs: Inputs,
  seed: u64,
  settings: Settings,
  shield: any Shield,
) {
  // Every choice is made with rejection. Raw draws are only for seeds and salts, and for keys'
  // piles, which have a claim of their own.
  claim never uses random.Rng.next except [
    random.Rng.below,
    scatter.new_pile,
    field.new_salt,
    keys.choose_by_hashes,
  ]

  plan = settings.plan
  Spaces.clear()
  for loader in 0..plan.loaders() { Spaces.put(loader, []) }

  var source = Source.new(inputs, settings.format, settings.key else 1)
  var space = wait_for_space(0, plan)
  limit = plan.max_read_ahead()
  if source.holds_all(edit space, limit, (bytes, records) => settings.fits(bytes, records)) {
    send_whole(header, space, seed, settings)
  } else {
    open_files.start_cores(min(plan.cores, cores.count()))

    // A file's size doesn't choose the number of piles, since a pipe has to get the same order.
    var unread: Source? = source, piles = List<Pile>()
    shield.cover(() => {
      input = unread.take() else panic("a step is run once")
      piles = scatter.into_piles(input, space, plan.max_piles, seed, settings)
    })

    Spaces.put(0, space)
    out = Outlet.new(header, piles.sum(pile => pile.records), plan)
    shield.cover(() => busy.set_aside(edit piles, settings))
    send_piles(piles, out, settings, shield)
  }
}

// Sends an input that's all in the first loader's space.
fn send_whole(take header: Header, take space: List<u8>, seed: u64, settings: Settings) {
  proved require settings.fits(space.size, lines.whole_records(space, settings.format))
  claim before Outlet.send(_, batch, _, _, _) { batch.space_size() <= settings.plan.max_space(0) }

  var quoting = Quoting.ready
  (size, records) = (space.size, lines.count(space, settings.format, edit quoting))
  var all =
    Batch.new(space, size, records, settings.format, settings.group_by(), seed, (_, _) => {})
  Outlet.new(header, records, settings.plan).send(edit all, none, Position {}, 0)
}

// Sends piles from the last to the first.
fn send_piles(take waiting: List<Pile>, out: Outlet, settings: Settings, shield: any Shield) {
  var position = Position {}
  loop {
    too_large = waiting.find_last_where(pile => settings.cost_of(pile) > settings.plan.room)
    var fitting = waiting.split_off((too_large else -1) + 1)
    fitting.reverse()
    position = load_all(fitting, position, out, settings)

    var next = waiting.pop() else return
    var is_one_group = false
    outlet.wait_until_written(settings.plan)
    shield.cover(() => {
      is_one_group = settings.is_one_group(next)
      if not is_one_group {
        count = settings.plan.piles_for(settings.cost_of(next))
        aside = next.aside.take()
        source = next.source(settings.format)
        waiting.append(scatter.into_piles(source, [], count, next.seed, settings, aside))
      }
    })

    if is_one_group {
      out.send_group(next, position)
      position = position.after(next)
    }
  }
}

// Sends each pile as a batch, and returns where they end. How many are loaded at a time has no
// effect on the order.
fn load_all(piles: [Pile], start: Position, out: Outlet, settings: Settings) -> Position {
  proved require every pile in piles { fits_space(pile, 0, settings) }

  var starts: List<Position> = [start]
  for at, pile in piles { starts.push(starts[at].after(pile)) }

  loaders = min(min(settings.plan.loaders(), cores.count()), piles.size)
  if loaders <= 1 {
    for at, pile in piles { load(pile, starts[at], 0, out, settings) }
  } else {
    needs = piles.map(pile => batch.max_space(pile.size, pile.records, settings.group_by()))
    loader_of = settings.plan.share_out(needs, loaders)

    // The first core is left to the writer.
    cores.each(
      1 + loaders,
      core => for at, pile in piles {
        if core == 1 + loader_of[at] { load(pile, starts[at], loader_of[at], out, settings) }
      },
    )
  }

  starts[piles.size]
}

spec fn fits_space(pile: Pile, loader: Int, settings: Settings) -> Bool {
  pile.records > pile.size
    or batch.max_space(pile.size, pile.records, settings.group_by())
      <= settings.plan.max_space(loader)
}

fn load(pile: Pile, start: Position, loader: Int, out: Outlet, settings: Settings) {
  require pile.records <= pile.size
  proved require fits_space(pile, loader, settings)

  // A loader's space never outgrows its share.
  claim before Spaces.put(to, space) {
    to == loader and space.size <= settings.plan.max_space(loader)
  }

  // The whole pile is sent, with what was set aside from it.
  claim before Outlet.send(_, batch, aside, at, _) {
    (batch.input().size, batch.records, batch.format, batch.group_by)
        == (pile.size, pile.records, settings.format, settings.group_by())
      and (aside?.size, at) == (pile.aside?.size, start)
  }

  space = wait_for_space(loader, settings.plan)
  var loaded = Batch.new(
    space,
    pile.size,
    pile.records,
    settings.format,
    settings.group_by(),
    pile.seed,
    (at, edit into) => pile.read_at(at, edit into),
  )
  pile.discard()
  out.send(edit loaded, pile.aside, start, loader)
  Spaces.put(loader, loaded.into_space())
}

fn wait_for_space(loader: Int, plan: Plan) -> List<u8> {
  claim if succeeds { result.size <= plan.max_space(loader) }

  var space = shelf.wait_for(Spaces, loader)
  if space.size > plan.max_space(loader) { panic("a space is put back within its share") }
  if space.is_empty() {
    space.reserve_exact(min(plan.max_space(loader), max_reserved))
  }

  space
}
