// Shuffles more records than memory holds. Each record goes to a pile that's chosen at random, each
// pile is shuffled in the same way, and the piles are joined. No record is treated differently from
// any other, so every order is equally likely (Rao, 1961, and Sandelius, 1962).
//
// With groups, a key chooses the pile for all of its records. A pile keeps its records in the order
// that they came, so a group's order survives any number of scatters.
import cores
import io
import random
import tasks
import ./batch { Batch }
import ./field { Field, MissingField }
import ./pile { Pile }
import ./plan { PileCount, Plan }
import ./source { Source }

pub data Settings { plan: Plan, group_by: Field?, temp_folder: Path }

pub data Stopped {}

pub Stopped is Shown {
  fn text(self) -> LogLine { "it was stopped" }
}

// Each pile has its own seed, so its order doesn't depend on when it's shuffled.
data Waiting { pile: Pile, seed: u64 }

// A shuffle that has read all of its input. What's left to write is `ready` and then `waiting`,
// each from its last item to its first.
pub type Shuffle {
  settings: Settings,
  ready: List<Batch> = [],
  waiting: List<Waiting> = [],
  pub readonly records: Size,
  written: Size = 0,
}

pub fn Shuffle.new(take input: Source, seed: u64, settings: Settings) -> Shuffle {
  var source = input
  plan = settings.plan
  too_many_bytes = plan.room / 2 + 1  // A batch costs twice its bytes.
  match take source.take_all_if(too_many_bytes, (bytes, records) => settings.fits(bytes, records)) {
    some(bytes) => {
      all = Batch.shuffled(bytes, settings.group_by, seed)
      Shuffle { settings, records: all.records, ready: [all] }
    }
    none => {
      // A file's size doesn't choose the number of piles, since a pipe has to get the same order.
      piles = scatter(source, plan.max_piles, seed, settings)
      Shuffle { settings, records: piles.sum(waiting => waiting.pile.records), waiting: piles }
    }
  }
}

// Passes whole groups to `add`, in their shuffled order, until at least `end` records have been
// written by this call and the earlier ones.
pub fn Shuffle.write_until<E>(edit self, end: Size, add: fn([u8]) fails E | io.Error) {
  require end <= @records
  claim if succeeds { @written >= end }

  while @written < end {
    // Nothing else in this loop has to wait, so it might not notice a signal until the end.
    if not tasks.yield_now() { fail Stopped {} }

    if edit @ready.last() is some(next) {
      @written += next.write(end - @written, add)
      if next.records == 0 { @ready.pop() }
    } else if @piles_that_fit() > 0 {
      settings = @settings
      piles = @waiting.split_off(@waiting.size - @piles_that_fit())
      @ready =
        cores.map(piles, next => Batch.shuffled(next.pile.read_all(), settings.group_by, next.seed))
    } else {
      next = @waiting.pop() else panic("the piles hold every record that hasn't been written")
      if @settings.is_one_group(next.pile) {
        next.pile.write(add)
        @written += next.pile.records
      } else {
        count = @settings.plan.piles_for(@settings.cost_of(next.pile))
        @waiting.append(scatter(next.pile.source(), count, next.seed, @settings))
      }
    }
  }
}

// How many of the next piles can be shuffled side by side. It has no effect on the order.
fn Shuffle.piles_that_fit(self) -> Size {
  var cost = 0, count: Size = 0
  for next in reverse @waiting.last_items(@settings.plan.cores) {
    cost += @settings.cost_of(next.pile)
    if cost > @settings.plan.room { break }
    count += 1
  }

  count
}

fn Settings.cost_of(self, pile: Pile) -> Int { batch.cost(pile.size, pile.records, @group_by) }

fn Settings.fits(self, bytes: Size, records: Size) -> Bool {
  batch.cost(bytes, records, @group_by) <= @plan.room
}

// Scattering such a pile would never make it smaller, and it has only one order anyway.
fn Settings.is_one_group(self, pile: Pile) -> Bool {
  pile.records == 1 or (@group_by is some(by) and pile.has_one_key(by, @plan.window, @temp_folder))
}

// Returns the piles that got any records.
fn scatter(take source: Source, count: PileCount, seed: u64, settings: Settings) -> List<Waiting> {
  var rng = random.new(seed)
  var piles = List.filled_by(count, _ => Waiting {
    pile: Pile.new(settings.temp_folder, settings.plan.pile_buffer),
    seed: rng.next(),
  })

  if settings.group_by is some(by) {
    // There may be too many keys to remember their piles, so each key seeds its own choice. The
    // salt is new for each scatter, or keys that had shared a pile would share one again.
    salt = field.new_salt(edit rng)
    var line = 0
    source.each_record(settings.plan.window, settings.temp_folder, record => {
      line += 1
      key = by.find_in(record) else fail MissingField { line, field: by.number }
      var key_rng = random.new(field.hash(record, key, salt))
      piles[key_rng.below(count)].pile.add(record)
    })
  } else {
    source.each_record(settings.plan.window, settings.temp_folder, record => {
      piles[rng.below(count)].pile.add(record)
    })
  }

  piles.retain(waiting => waiting.pile.records > 0)
  for edit waiting in piles { waiting.pile.finish() }
  piles
}
