// Carries the shuffled records from the cores that gather them to the task that writes them.
import tasks
import ./batch { Batch }
import ./lines { block_size }
import ./pile { Pile }
import ./plan { Plan }
import ./shelf { Shelf }

// With several loaders, each can get this many parcels ahead of the writer.
const buffers_per_loader = 4

// The first `size` bytes of `buffer` are output. A part can end only after a parcel whose `records`
// isn't 0, and that counts all those since the last such parcel.
data Parcel { buffer: List<u8>, size: Size, records: Size, loader: Int }

// The parcels, by their offsets in the output.
locked port Parcels = Shelf<Parcel>
const parcel_made = tasks.Notify.new()
default Parcels = shelf.new<Parcel>(parcel_made)

// The buffers that are free, by their loaders.
locked port Buffers = Shelf<List<u8>>
const buffer_freed = tasks.Notify.new()
default Buffers = shelf.new<List<u8>>(buffer_freed)

// The two ends begin by exchanging these, in this order.
type Greeting = ready | total(Size) | ends(Frozen<List<Size>>)

shared port Greetings = Shelf<Greeting>
const greeted = tasks.Notify.new()
default Greetings = shelf.new<Greeting>(greeted)

// Runs the two ends side by side. `write` has to call `Shuffled.new`, which is when `send` starts,
// and then write every record. Only one such call can be under way at a time.
pub fn connect<E>(
  send: fn() fails E | shelf.Stopped,
  write: concurrent fn() fails E | shelf.Stopped,
) {
  Parcels.clear()
  Buffers.clear()
  Greetings.clear()
  _ = tasks.all(() => {
    _ = shelf.wait_for(Greetings, 0)
    send()
  }, write)
}

// The writer's end.
pub type Shuffled {
  pub readonly ends: Frozen<List<Size>>,
  pub readonly records: Size,
  written: Position = Position {},
}

// A place in the output.
pub data Position { bytes: Size = 0, records: Size = 0 }

pub fn Position.after(self, pile: Pile) -> Position {
  Position { bytes: @bytes + pile.size, records: @records + pile.records }
}

// Waits until the input has been read. `plan_ends` is given its number of records, and returns
// where the parts should end, in order.
pub fn Shuffled.new<E>(plan_ends: fn(Size) -> List<Size> fails E | shelf.Stopped) -> Shuffled {
  Greetings.put(0, :ready)
  :total(records) = shelf.wait_for(Greetings, 1) else panic("the second greeting is the total")
  ends = Frozen.of(plan_ends(records))
  Greetings.put(2, :ends(ends))
  Shuffled { ends, records }
}

// Passes whole groups to `add`, in their shuffled order, until at least `end` records have been
// written by this call and the earlier ones. It has to be one of `ends`.
pub fn Shuffled.write_until<E>(edit self, end: Size, add: fn([u8]) fails E | shelf.Stopped) {
  require end <= @records
  claim if succeeds { @written.records >= end }

  while @written.records < end {
    parcel = shelf.wait_for(Parcels, @written.bytes)
    add(parcel.buffer[..parcel.size])
    @written.bytes += parcel.size
    @written.records += parcel.records
    Buffers.put(parcel.loader, take parcel.buffer)
  }
}

// The loaders' end.
pub type Outlet { ends: Frozen<List<Size>>, step: Size }

pub fn Outlet.new(records: Size, plan: Plan) -> Outlet {
  Greetings.put(1, :total(records))
  :ends(ends) = shelf.wait_for(Greetings, 2) else panic("the third greeting is the ends")
  for loader in 0..plan.loaders() {
    for _ in 0..if plan.loaders() == 1 { 1 } else { buffers_per_loader } { Buffers.put(loader, []) }
  }

  Outlet { ends, step: plan.parcel }
}

// Sends all of a batch, which belongs at `start`.
pub fn Outlet.send(self, edit batch: Batch, start: Position, loader: Int) {
  var at = start
  while at.records < start.records + batch.records {
    records = batch.choose(@ends[@ends.partition_point(end => end <= at.records)] - at.records)
    at.records += records
    while batch.has_chosen() {
      var buffer = @wait_for_buffer(loader)
      size = batch.gather(edit buffer[..@size_at(at.bytes) + block_size])
      ended = if batch.has_chosen() { 0 } else { records }
      Parcels.put(at.bytes, Parcel { buffer, size, records: ended, loader })
      at.bytes += size
    }
  }
}

// Sends a pile as it is, with no end of a part inside it.
pub fn Outlet.send_group(self, pile: Pile, start: Position) {
  var sent: Size = 0
  while sent < pile.size {
    var buffer = @wait_for_buffer(0)
    size = min(@size_at(start.bytes + sent), pile.size - sent)
    pile.read_at(sent, edit buffer[..size])
    ended = if sent + size < pile.size { 0 } else { pile.records }
    Parcels.put(start.bytes + sent, Parcel { buffer, size, records: ended, loader: 0 })
    sent += size
  }
}

// Parcels end at round offsets, since the system is quicker to write those.
fn Outlet.size_at(self, offset: Size) -> Size { @step - offset % @step }

fn Outlet.wait_for_buffer(self, loader: Int) -> List<u8> {
  buffer = shelf.wait_for(Buffers, loader)
  if buffer.is_empty() { List.filled(@step + block_size, u8(0)) } else { buffer }
}
