// Carries the shuffled records from the cores that gather them to the task that writes them.
import io
import tasks
import ./batch { Batch }
import ./lines { block_size }
import ./pile { Aside, Pile, read_exactly }
import ./plan { Plan }
import ./shelf { Shelf }

// With several loaders, each can get this many parcels ahead of the writer.
const buffers_per_loader = 4

// The first `size` bytes of `buffer` are output. A part can end only after a parcel whose `records`
// isn't 0, and that counts all those since the last such parcel.
data Parcel { buffer: List<u8>, size: Size, records: Size, loader: Int }

// The parcels, by their offsets in the output.
locked port Parcels = Shelf<Parcel>
const parcel_made = tasks.Notify.new()
default Parcels = shelf.new<Parcel>(parcel_made)

// The buffers that are free, by their loaders.
locked port Buffers = Shelf<List<u8>>
const buffer_freed = tasks.Notify.new()
default Buffers = shelf.new<List<u8>>(buffer_freed)

// The two ends begin by exchanging these, in this order.
type Greeting = ready | total(Size) | ends(Frozen<List<Size>>)

shared port Greetings = Shelf<Greeting>
const greeted = tasks.Notify.new()
default Greetings = shelf.new<Greeting>(greeted)

// Runs the two ends side by side. `write` has to call `Shuffled.new`, which is when `send` starts,
// and then write every record. Only one such call can be under way at a time.
pub fn connect<E>(
  send: fn() fails E | shelf.Stopped,
  write: concurrent fn() fails E | shelf.Stopped,
) {
  Parcels.clear()
  Buffers.clear()
  Greetings.clear()
  _ = tasks.all(() => {
    _ = shelf.wait_for(Greetings, 0)
    send()
  }, write)
}

// The writer's end.
pub type Shuffled {
  pub readonly ends: Frozen<List<Size>>,
  pub readonly records: Size,
  written: Position = Position {},
}

// A place in the output.
pub data Position { bytes: Size = 0, records: Size = 0 }

pub fn Position.after(self, pile: Pile) -> Position {
  Position { bytes: @bytes + pile.whole_size(), records: @records + pile.whole_records() }
}

// Waits until the input has been read. `plan_ends` is given its number of records, and returns
// where the parts should end, in order.
pub fn Shuffled.new<E>(plan_ends: fn(Size) -> List<Size> fails E | shelf.Stopped) -> Shuffled {
  Greetings.put(0, :ready)
  :total(records) = shelf.wait_for(Greetings, 1) else panic("the second greeting is the total")
  ends = Frozen.of(plan_ends(records))
  Greetings.put(2, :ends(ends))
  Shuffled { ends, records }
}

// Passes whole groups to `add`, in their shuffled order, until at least `end` records have been
// written by this call and the earlier ones. It has to be one of `ends`.
pub fn Shuffled.write_until<E>(edit self, end: Size, add: fn([u8]) fails E | shelf.Stopped) {
  require end <= @records
  claim if succeeds { @written.records >= end }

  while @written.records < end {
    parcel = shelf.wait_for(Parcels, @written.bytes)
    add(parcel.buffer[..parcel.size])
    @written.bytes += parcel.size
    @written.records += parcel.records
    Buffers.put(parcel.loader, take parcel.buffer)
  }
}

// The loaders' end.
pub type Outlet { ends: Frozen<List<Size>>, step: Size }

pub fn Outlet.new(records: Size, plan: Plan) -> Outlet {
  Greetings.put(1, :total(records))
  :ends(ends) = shelf.wait_for(Greetings, 2) else panic("the third greeting is the ends")
  for loader in 0..plan.loaders() {
    for _ in 0..if plan.loaders() == 1 { 1 } else { buffers_per_loader } { Buffers.put(loader, []) }
  }

  Outlet { ends, step: plan.parcel }
}

// Sends all of a batch, which belongs at `start`, and what was set aside from it.
pub fn Outlet.send(self, edit batch: Batch, aside: Aside?, start: Position, loader: Int) {
  // How many of the batch's records come before those.
  before_aside = aside.map(group => {
    1 + (batch.position_of(group.key) else panic("an aside stays with its first record"))
  })

  var at = start
  while batch.chosen < batch.records {
    var wanted = @ends[@ends.partition_point(end => end <= at.records)] - at.records
    if before_aside is some(stop) and batch.chosen < stop {
      wanted = min(wanted, stop - batch.chosen)
    }

    records = batch.choose(wanted)
    is_mid_group = before_aside == batch.chosen
    while batch.has_chosen() {
      var buffer = @wait_for_buffer(loader)
      size = batch.gather(edit buffer[..@size_at(at.bytes) + block_size])
      ended = if batch.has_chosen() or is_mid_group { 0 } else { records }
      Parcels.put(at.bytes, Parcel { buffer, size, records: ended, loader })
      at.bytes += size
    }

    at.records += records
    if is_mid_group and aside is some(group) {
      @send_file(group.file, group.size, records + group.records, at.bytes, loader)
      at = Position { bytes: at.bytes + group.size, records: at.records + group.records }
    }
  }
}

// Sends a pile as it is, with no end of a part inside it.
pub fn Outlet.send_group(self, pile: Pile, start: Position) {
  if pile.aside is some(group) {
    @send_file(pile.file, pile.size, 0, start.bytes, 0)
    @send_file(group.file, group.size, pile.whole_records(), start.bytes + pile.size, 0)
  } else {
    @send_file(pile.file, pile.size, pile.records, start.bytes, 0)
  }
}

// Its last parcel counts `records`.
fn Outlet.send_file(
  self,
  file: io.File,
  file_size: Size,
  records: Size,
  offset: Size,
  loader: Int,
) {
  require file_size > 0

  var sent: Size = 0
  while sent < file_size {
    var buffer = @wait_for_buffer(loader)
    size = min(@size_at(offset + sent), file_size - sent)
    read_exactly(file, sent, edit buffer[..size])
    ended = if sent + size < file_size { 0 } else { records }
    Parcels.put(offset + sent, Parcel { buffer, size, records: ended, loader })
    sent += size
  }
}

// Parcels end at round offsets, since the system is quicker to write those.
fn Outlet.size_at(self, offset: Size) -> Size { @step - offset % @step }

fn Outlet.wait_for_buffer(self, loader: Int) -> List<u8> {
  buffer = shelf.wait_for(Buffers, loader)
  if buffer.is_empty() { List.filled(@step + block_size, u8(0)) } else { buffer }
}
