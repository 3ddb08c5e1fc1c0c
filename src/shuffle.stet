// Shuffles more records than memory holds. Each record goes to a pile that's chosen at random, each
// pile is shuffled in the same way, and the piles are joined. No record is treated differently from
// any other, so every order is equally likely (Rao, 1961, and Sandelius, 1962).
import io
import random
import ./batch { Batch }
import ./pile { Pile }
import ./plan { PileCount, Plan }
import ./source { Source }

pub data Settings { plan: Plan, temp_folder: Path }

// Each pile has its own seed, so its order doesn't depend on when it's shuffled.
data Waiting { pile: Pile, seed: u64 }

// A shuffle that has read all of its input. What's left to write is `current`, and then `waiting`
// from its last pile to its first.
pub type Shuffle { settings: Settings, current: Batch? = none, waiting: List<Waiting> = [] }

pub fn Shuffle.new(take input: Source, seed: u64, settings: Settings) -> Shuffle {
  var shuffle = Shuffle { settings }, source = input
  plan = settings.plan
  match take source.take_all_if(plan.room, (bytes, records) => settings.fits(bytes, records)) {
    some(bytes) => shuffle.current = Batch.shuffled(bytes, seed)
    // A file's size isn't used here, since a pipe has to get the same order.
    none => shuffle.waiting = scatter(source, plan.max_piles, seed, settings)
  }

  shuffle
}

// Passes the records to `add`, in their shuffled order.
pub fn Shuffle.write<E>(edit self, add: fn([u8]) fails E | io.Error) {
  loop {
    if edit @current is some(current) { current.write(add) }
    @current = none  // Its memory is needed for the next pile.

    Waiting { pile, seed } = take (@waiting.pop() else return)
    if @settings.fits(pile.size, pile.records) {
      @current = Batch.shuffled(pile.read_all(), seed)
    } else if pile.records == 1 {
      pile.write(add)
    } else {
      count = @settings.plan.piles_for(batch.cost(pile.size, pile.records))
      @waiting.append(scatter(pile.source(), count, seed, @settings))
    }
  }
}

fn Settings.fits(self, bytes: Size, records: Size) -> Bool {
  batch.cost(bytes, records) <= @plan.room
}

// Returns the piles that got any records.
fn scatter(take source: Source, count: PileCount, seed: u64, settings: Settings) -> List<Waiting> {
  var rng = random.new(seed)
  var piles = List.filled_by(count, _ => Waiting {
    pile: Pile.new(settings.temp_folder, settings.plan.pile_buffer),
    seed: rng.next(),
  })

  source.each_record(settings.plan.window, settings.temp_folder, record => {
    piles[rng.below(count)].pile.add(record)
  })

  piles.retain(waiting => waiting.pile.records > 0)
  for edit waiting in piles { waiting.pile.finish() }
  piles
}
