// Carries the shuffled records from the cores that gather them to the task that writes them.
import io
import tasks
import ./batch { Batch }
import ./header { Header }
import ./lines { block_size }
import ./pile { Aside, Pile, read_exactly }
import ./plan { Plan }
import ./shelf { Shelf }

// The first `size` bytes of `buffer` are output. A part can end only after a parcel whose `records`
// isn't 0, and that counts all those since the last such parcel.
data Parcel { buffer: List<u8>, size: Size, records: Size, loader: Int } where size <= buffer.size

// The parcels, by their offsets in the output.
locked port Parcels = Shelf<Parcel>
const parcel_made = tasks.Notify.new()
default Parcels = shelf.new<Parcel>(parcel_made)

// The buffers that are free, by their loaders.
locked port Buffers = Shelf<List<u8>>
const buffer_freed = tasks.Notify.new()
default Buffers = shelf.new<List<u8>>(buffer_freed)

// The two ends begin by exchanging these, in this order.
type Greeting = ready | total(Size, Header) | ends(Frozen<List<Size>>)

shared port Greetings = Shelf<Greeting>
const greeted = tasks.Notify.new()
default Greetings = shelf.new<Greeting>(greeted)

// Runs the two ends side by side. `write` has to call `Shuffled.new`, which is when `send` starts,
// and then write every record. Only one such call can be under way at a time.
pub fn connect<E>(
  send: fn() fails E | shelf.Stopped,
  write: concurrent fn() fails E | shelf.Stopped,
) {
  Parcels.clear()
  Buffers.clear()
  Greetings.clear()
  _ = tasks.all(() => {
    _ = shelf.wait_for(Greetings, 0)
    send()
  }, write)
}

// The writer's end.
pub type Shuffled {
  pub readonly ends: Frozen<List<Size>>,
  pub readonly records: Size,
  header: Header,
  written: Position = Position {},
}

// A place in the output.
pub data Position { bytes: Size = 0, records: Size = 0 }

pub fn Position.after(self, pile: Pile) -> Position {
  Position { bytes: @bytes + pile.whole_size(), records: @records + pile.whole_records() }
}

// Waits until the input has been read. `plan_ends` is given its number of records, and returns
// where the parts should end, in order.
pub fn Shuffled.new<E>(plan_ends: fn(Size) -> List<Size> fails E | shelf.Stopped) -> Shuffled {
  Greetings.put(0, :ready)
  :total(records, header) =
    shelf.wait_for(Greetings, 1) else panic("the second greeting is the total")
  ends = Frozen.of(plan_ends(records))
  Greetings.put(2, :ends(ends))
  Shuffled { ends, records, header }
}

// Passes the header to `add`, and then whole groups in their shuffled order, until at least `end`
// records have been written by this call and the earlier ones. It has to be one of `ends`.
pub fn Shuffled.write_until<E>(
  edit self,
  end: Size,
  add: fn([u8]) fails E | shelf.Stopped | io.Error,
) {
  require end <= @records
  claim if succeeds { @written.records >= end }
  claim if succeeds { Header.write.calls.size == 1 }

  var has_begun = false
  while @written.records < end {
    invariant Header.write.calls.size == Int(has_begun)

    parcel = shelf.wait_for(Parcels, @written.bytes)

    // The header waits for a parcel, since temporary files may be made whenever none is out.
    if not replace(edit has_begun, true) { @header.write(add) }
    add(parcel.buffer[..parcel.size])
    @written.bytes += parcel.size
    @written.records += parcel.records
    Buffers.put(parcel.loader, take parcel.buffer)
  }

  if not has_begun { @header.write(add) }
}

// The loaders' end.
pub type Outlet { ends: Frozen<List<Size>>, step: Size } where ends.is_sorted(), step >= 1

pub fn Outlet.new(take header: Header, records: Size, plan: Plan) -> Outlet {
  // These are all the buffers that there will be, and the plan allows for them.
  claim if succeeds {
    Buffers.put.calls.size == plan.loaders() * plan.parcels_ahead()
  }

  claim if succeeds { result.step + block_size == plan.parcel_buffer() }

  Greetings.put(1, :total(records, header))
  :ends(ends) = shelf.wait_for(Greetings, 2) else panic("the third greeting is the ends")
  for loader in 0..plan.loaders() {
    invariant Buffers.put.calls.size == loader * plan.parcels_ahead()

    for _ in 0..plan.parcels_ahead() { Buffers.put(loader, []) }
  }

  Outlet { ends, step: plan.parcel }
}

// Waits until every parcel has been written, which is when all the buffers are free.
pub fn wait_until_written(plan: Plan) {
  for loader in 0..plan.loaders() {
    buffers = List.filled_by(plan.parcels_ahead(), _ => shelf.wait_for(Buffers, loader))
    for buffer in take buffers { Buffers.put(loader, buffer) }
  }
}

// The bytes of the parcels that a function has sent, and the records that those count.
spec fn bytes_sent() -> [u8] {
  Parcels.put.calls.flat_map(call => call.args.item.buffer[..call.args.item.size])
}

spec fn records_sent() -> Int { Parcels.put.calls.sum(call => call.args.item.records) }

// The last record that was chosen is the first of the group that was set aside.
spec fn is_before_aside(batch: Batch, aside: Aside?) -> Bool {
  aside is some(group) and batch.is_first_with_key(batch.chosen - 1, group.key)
}

// Sends all of a batch, which belongs at `start`, and what was set aside from it.
pub fn Outlet.send(self, edit batch: Batch, aside: Aside?, start: Position, loader: Int) {
  proved require batch.chosen == 0 and batch.output() == []
  claim batch.is_same_shuffle(old batch)
  claim if succeeds { batch.chosen == batch.records and not batch.has_chosen() }
  claim if succeeds and aside is none { bytes_sent() == batch.output() }
  claim if succeeds {
    bytes_sent().size == batch.output().size + (aside?.size else 0)
  }

  claim if succeeds { records_sent() == batch.records + (aside?.records else 0) }

  // The parcels follow one another, with no gap or overlap.
  claim before Parcels.put(offset, _) { offset == start.bytes + bytes_sent().size }

  // It stops at each end of a part, or else at the end of the group that's in the way.
  claim before Batch.choose(_, wanted) {
    written = start.records + records_sent()
    every end in @ends { end <= written or end >= written + wanted }
  }

  // No part can end inside a group, or between what was set aside and its first record.
  claim before Outlet.send_chosen(_, chosen, records, _, _) {
    records == 0 or not (chosen.is_mid_group(chosen.chosen) or is_before_aside(chosen, aside))
  }

  claim before Outlet.send_file(_, _, _, _, _, _) {
    last Outlet.send_chosen(_, chosen, _, _, _) returned _ and is_before_aside(chosen, aside)
  }

  // How many of the batch's records come before those.
  before_aside = aside.map(group => {
    1 + (batch.position_of(group.key) else panic("an aside stays with its first record"))
  })

  var at = start
  while batch.chosen < batch.records {
    spec is_past_aside = before_aside is some(count) and batch.chosen >= count

    invariant batch.is_same_shuffle(old batch) and not batch.has_chosen()
    invariant at.bytes == start.bytes + bytes_sent().size
    invariant at.records == start.records + records_sent()
    invariant aside is not none or bytes_sent() == batch.output()
    invariant bytes_sent().size
      == batch.output().size + if is_past_aside { aside?.size else 0 } else { 0 }
    invariant records_sent() == batch.chosen + if is_past_aside { aside?.records else 0 } else { 0 }

    stop = if before_aside is some(count) and batch.chosen < count { count } else { batch.records }
    records = batch.choose(min(@records_to_next_end(at.records), stop - batch.chosen))
    if batch.chosen > stop { panic("an aside's group has just one record in its pile") }

    is_mid_group = before_aside == batch.chosen
    at.bytes += @send_chosen(edit batch, if is_mid_group { 0 } else { records }, at.bytes, loader)
    at.records += records
    if is_mid_group and aside is some(group) {
      @send_file(group.file, group.size, records + group.records, at.bytes, loader)
      at = Position { bytes: at.bytes + group.size, records: at.records + group.records }
    }
  }
}

fn Outlet.records_to_next_end(self, written: Size) -> Size {
  claim result > 0 and @ends.has(written + result)
  claim every end in @ends { end <= written or end >= written + result }

  @ends[@ends.partition_point(end => end <= written)] - written
}

// Its last parcel counts `records`. Returns how many bytes it sent.
fn Outlet.send_chosen(self, edit batch: Batch, records: Size, offset: Size, loader: Int) -> Size {
  require batch.has_chosen()
  claim batch.is_same_shuffle(old batch) and batch.chosen == old batch.chosen
  claim if succeeds {
    not batch.has_chosen() and batch.output() == (old batch).output() + bytes_sent()
  }

  claim if succeeds { result == bytes_sent().size and records_sent() == records }
  claim before Parcels.put(at, _) { at == offset + bytes_sent().size and records_sent() == 0 }

  var sent: Size = 0
  while batch.has_chosen() {
    invariant batch.is_same_shuffle(old batch) and batch.chosen == old batch.chosen
    invariant batch.output() == (old batch).output() + bytes_sent() and sent == bytes_sent().size
    invariant records_sent() == if batch.has_chosen() { 0 } else { records }

    var buffer = @wait_for_buffer(loader)
    size = batch.gather(edit buffer[..@size_at(offset + sent) + block_size])
    ended = if batch.has_chosen() { 0 } else { records }
    Parcels.put(offset + sent, Parcel { buffer, size, records: ended, loader })
    sent += size
  }

  sent
}

// Sends a pile as it is, with no end of a part inside it.
pub fn Outlet.send_group(self, pile: Pile, start: Position) {
  claim if succeeds {
    bytes_sent().size == pile.whole_size() and records_sent() == pile.whole_records()
  }

  claim before Parcels.put(offset, _) {
    offset == start.bytes + bytes_sent().size and records_sent() == 0
  }

  if pile.aside is some(group) {
    @send_file(pile.file, pile.size, 0, start.bytes, 0)
    @send_file(group.file, group.size, pile.whole_records(), start.bytes + pile.size, 0)
  } else {
    @send_file(pile.file, pile.size, pile.records, start.bytes, 0)
  }
}

// Its last parcel counts `records`.
fn Outlet.send_file(
  self,
  file: io.File,
  file_size: Size,
  records: Size,
  offset: Size,
  loader: Int,
) {
  require file_size > 0
  claim if succeeds { bytes_sent().size == file_size and records_sent() == records }
  claim before Parcels.put(at, _) { at == offset + bytes_sent().size and records_sent() == 0 }

  var sent: Size = 0
  while sent < file_size {
    invariant sent == bytes_sent().size and sent <= file_size
    invariant records_sent() == if sent < file_size { 0 } else { records }

    var buffer = @wait_for_buffer(loader)
    size = min(@size_at(offset + sent), file_size - sent)
    read_exactly(file, sent, edit buffer[..size])
    ended = if sent + size < file_size { 0 } else { records }
    Parcels.put(offset + sent, Parcel { buffer, size, records: ended, loader })
    sent += size
  }
}

// Parcels end at round offsets, since the system is quicker to write those.
fn Outlet.size_at(self, offset: Size) -> Size { @step - offset % @step }

fn Outlet.wait_for_buffer(self, loader: Int) -> List<u8> {
  claim if succeeds { result.size == @step + block_size }

  buffer = shelf.wait_for(Buffers, loader)
  if buffer.size == @step + block_size { buffer } else { List.filled(@step + block_size, u8(0)) }
}
