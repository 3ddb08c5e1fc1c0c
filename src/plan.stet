// Divides the memory budget. The order depends on `room` and `max_piles`, so a change to either
// changes what every saved seed gives.
import ./batch
import ./field { Field }
import ./lines

pub type Budget = Int where it >= 64 * 1024

// A scatter keeps a file open for each pile, and scatters nest. This many leaves room for several
// levels under the usual limit of 1,024 open files.
pub const max_pile_count = 128
pub type PileCount = Int where 2 <= it <= max_pile_count

// With more, reading and writing would take longer than shuffling anyway.
type CoreCount = Int where 1 <= it <= 8

// Set aside for each further thread. It covers the thread's part in a scatter, and `room` depends
// on it.
const bytes_per_extra_core = 4 << 20

// That many keep the writer busy.
pub const max_loaders = 3

// With several loaders, each can get this many parcels ahead of the writer.
const max_parcels_ahead = 4

const min_pile_buffer = 1024
const max_pile_buffer = 64 * 1024
const max_window = 256 * 1024
const max_parcel = 256 * 1024

// A chunk and its sorted copy should fit in one core's cache.
const max_chunk = 256 * 1024

// Smaller reads are slow. So under a budget of 1M, a scatter borrows from the program's own 6 MB.
const min_chunk = 16 * 1024
const max_borrowed = 256 * 1024

pub data Plan {
  room: Size,  // The highest cost of a batch. The loaders' spaces and one core's scatter share it.
  chunk: Size,  // How much a scatter reads at a time.
  window: Size,  // The most that it holds of a record that's in several chunks.
  parcel: Size = max_parcel,  // How much is written at a time.
  max_piles: PileCount,
  pile_buffer: Size,
  cores: CoreCount = 1,  // It's the same on every machine, since `room` depends on it.
  given_up: Size = 0,    // What the loaders after the first have to do without.
}
  where 1 <= room <= batch.max_bytes,
    1 <= chunk <= max_chunk,
    window >= 1,
    parcel >= 1,
    pile_buffer <= max_pile_buffer

pub fn Plan.new(budget: Budget) -> Plan {
  claim result.room
      + result.max_piles * result.pile_buffer
      + (result.cores - 1) * bytes_per_extra_core
    <= budget
  claim result.room >= min(budget / 2, batch.max_bytes)

  claim result.max_space(0) + result.max_space(1) + result.max_space(2) + result.scatter_cost()
    <= result.room + if budget < 1 << 20 { max_borrowed } else { 0 }
  claim result.scatter_cost() <= bytes_per_extra_core

  buffers = min(budget / 4, max_pile_count * max_pile_buffer)
  max_piles = min(buffers / min_pile_buffer, max_pile_count)
  cores = min(1 + budget / 8 / bytes_per_extra_core, 8)
  Plan {
    room: min(budget - buffers - (cores - 1) * bytes_per_extra_core, batch.max_bytes),
    chunk: (budget / 128).clamp(min_chunk, max_chunk),
    window: (budget / 64).clamp(2 * min_chunk, max_window),
    parcel: if cores == 1 { max_parcel / 4 } else { max_parcel },
    max_piles,
    pile_buffer: buffers / max_piles,
    cores,
  }
}

// Very many parts take much of the program's 6 MB, and a small budget makes up for that with the
// smallest buffers. Those have no effect on the order.
pub fn Plan.for_parts(self, parts: Int) -> Plan {
  claim result.room == @room and result.max_piles == @max_piles

  if parts <= 10_000 or @cores > 1 { return self }
  Plan { ..self, chunk: min_chunk, window: 2 * min_chunk, pile_buffer: min_pile_buffer }
}

// Gives up `bytes` of the budget, or returns none if that would change the order. They come from
// what the first loader leaves of the room, and then from the buffers.
pub fn Plan.without(self, bytes: Size) -> Plan? {
  claim if result is some(plan) { plan.room == @room and plan.max_piles == @max_piles }
  claim if bytes == @given_up == 0 { result == self }

  if bytes <= @unneeded_room() { return Plan { ..self, given_up: bytes } }

  plan = Plan { ..self, given_up: bytes, chunk: min_chunk, window: 2 * min_chunk }
  pile_buffer = @pile_buffer - max(bytes - plan.unneeded_room(), 0).ceil_div(@max_piles)
  if pile_buffer < min_pile_buffer { none } else { Plan { ..plan, pile_buffer } }
}

// With one core, the output's buffer comes out of the spare room too.
fn Plan.unneeded_room(self) -> Size { max(@spare_room() - @parcel_buffer(), 0) }

// A budget that can give up so many bytes, though a smaller one may too.
pub fn budget_to_give_up(bytes: Size) -> Budget { (4 * bytes + (1 << 20)).round_up(1 << 20) }

claim every bytes: Size {
  if bytes <= 1 << 30 {
    Plan.new(budget_to_give_up(bytes)).without(bytes) is not none
  }
}

// One core is the writer's, and it loads too if there aren't two others.
pub fn Plan.loaders(self) -> Int { (@cores - 1).clamp(1, max_loaders) }

// How many buffers each loader has for its parcels.
pub fn Plan.parcels_ahead(self) -> Int {
  if @loaders() == 1 { 1 } else { max_parcels_ahead }
}

// The size of each, which lets a whole block be copied at a parcel's end.
pub fn Plan.parcel_buffer(self) -> Int { @parcel + lines.block_size }

// All that a plan allows for, as if it were all in use at once.
spec fn Plan.total_cost(self) -> Int {
  @max_space(0)
    + (@loaders() - 1) * @max_space(1)
    + @cores * @scatter_cost()
    + @max_piles * @pile_buffer
    + @loaders() * @parcels_ahead() * @parcel_buffer()
}

// The loaders' spaces, each core's scatter, the piles' buffers and the output's fit in the budget
// together. Only a small one borrows from the program's own 6 MB.
claim every budget: Budget, parts: Int {
  Plan.new(budget).for_parts(parts).total_cost()
    <= budget + if budget < 1280 << 10 { 260 << 10 } else { 0 }
}

// They still do beside what's been given up.
claim every budget: Budget, parts: Int, bytes: Size {
  if Plan.new(budget).without(bytes) is some(plan) {
    plan.for_parts(parts).total_cost() + bytes
      <= budget + if budget < 1280 << 10 { 260 << 10 } else { 0 }
  }
}

// Any such plan has room for a scatter's spare block, and for the blocks in a pile's buffer.
claim every budget: Budget, parts: Int, bytes: Size {
  if Plan.new(budget).without(bytes) is some(smaller) {
    plan = smaller.for_parts(parts)
    every blocks in 1..=2 {
      plan.pile_block(blocks) <= plan.window
        and blocks * plan.pile_block(blocks) <= plan.pile_buffer
    }
  }
}

// The most that a loader's space may take. The first's holds any batch whose cost fits in the room.
pub fn Plan.max_space(self, loader: Int) -> Size {
  if loader == 0 { @first_space() } else { max(@spare_room() - @given_up, 0) / 2 }
}

fn Plan.first_space(self) -> Size { @room * 7 / 10 + 20 }

fn Plan.spare_room(self) -> Size { max(@room - @first_space() - @scatter_cost(), 0) }

claim every plan: Plan, bytes: Size, records: Size, group_by: Field? {
  if records <= bytes and batch.cost(bytes, records, group_by) <= plan.room {
    batch.max_space(bytes, records, group_by) <= plan.max_space(0)
  }
}

// Chooses a loader for each of some batches, given the space that they need. The loaders take
// turns, but the first gets all that are unusually large, so that only one space grows for those.
pub fn Plan.share_out(self, needs: [Int], loaders: Int) -> List<Int> {
  require not needs.is_empty(), loaders >= 1
  claim result.size == needs.size
  claim every i in 0..needs.size {
    0 <= result[i] < loaders and (result[i] == 0 or needs[i] <= @max_space(result[i]))
  }

  usual = needs.sorted()[needs.size * 7 / 8]
  var chosen = List<Int>(), next = 0
  for at, need in needs {
    invariant chosen.size == at and 0 <= next < loaders
    invariant every i in 0..at {
      0 <= chosen[i] < loaders and (chosen[i] == 0 or needs[i] <= @max_space(chosen[i]))
    }

    loader = if need <= min(usual + usual / 8, @max_space(next)) { next } else { 0 }
    chosen.push(loader)
    next = (loader + 1) % loaders
  }

  chosen
}

// An input of this many bytes is too large for one batch, which costs twice its bytes.
pub fn Plan.max_read_ahead(self) -> Size {
  claim result <= @max_space(0)

  @room / 2 + 1
}

// The most that one core takes to scatter: a chunk, its sorted copy, five bytes for each of its
// records, and two windows. A third is for its spare block, or for comparing keys.
pub fn Plan.scatter_cost(self) -> Int {
  7 * @chunk + 4 + @max_piles * lines.block_size + 3 * @window
}

// The size of each block in a pile's buffer. A single one takes only half of a large buffer, and
// the rest covers the system's rounding of a loader's space up to large pages.
pub fn Plan.pile_block(self, blocks: Int) -> Size {
  require 1 <= blocks <= 2

  max(@pile_buffer / 2, (@pile_buffer / blocks).clamp(1, 4096))
}

// How many piles to scatter a pile among, if it would take `cost` bytes as a batch. They're meant
// to be well under `room`, so that chance seldom makes one too large.
pub fn Plan.piles_for(self, cost: Int) -> PileCount {
  require cost > @room
  claim result <= @max_piles

  rooms = cost / @room
  if rooms > @max_piles / 8 { @max_piles } else { 8 * rooms }
}

expect Plan.new(64 << 10) == Plan {
  room: 48 << 10,
  chunk: 16 << 10,
  window: 32 << 10,
  parcel: 64 << 10,
  max_piles: 16,
  pile_buffer: 1 << 10,
  cores: 1,
}

expect Plan.new(256 << 20) == Plan {
  room: 220 << 20,
  chunk: 256 << 10,
  window: 256 << 10,
  max_piles: 128,
  pile_buffer: 64 << 10,
  cores: 8,
}

expect Plan.new(Int.max_value()).room == batch.max_bytes
