// Syncs an output while it's being written. A save ends with a sync, which takes as long as the
// disk needs for whatever it hasn't been sent yet.
import io
import system { Disk, OpenFile }
import tasks

// An output is synced whenever it has grown by this much.
pub const sync_step = 4 << 20

// With two, the disk has work while one of them is ending.
const syncers = 2

const grown = tasks.Notify.new()

shared port Backlog = Unsynced { add, end, next_step }

type Unsynced { bytes: Size = 0, has_ended: Bool = false }
type Step = sync | stop

fn Unsynced.add(edit self, bytes: Size) {
  @bytes += bytes
  if @bytes >= sync_step { grown.wake_all() }
}

fn Unsynced.end(edit self) {
  @has_ended = true
  grown.wake_all()
}

fn Unsynced.next_step(edit self) -> Step? {
  if @has_ended { return :stop }
  if @bytes < sync_step { return none }
  @bytes = 0
  :sync
}

// Runs `write`, which reports the size of each write, while other tasks call `sync` now and then. A
// disk may report a lost write only once, so this succeeds only if every one of those calls did.
pub fn sync_while<E>(write: fn(fn(Size)) fails E | io.Error, sync: concurrent fn() fails io.Error) {
  with Backlog = Unsynced {} {
    _ = tasks.all(
      () => {
        write(bytes => Backlog.add(bytes))
        Backlog.end()
      },
      () => tasks.each_index(syncers, _ => {
        while grown.wait_for_item(() => Backlog.next_step()) is :ok(:sync) { sync() }
      }),
    )
  }
}

pub fn sync_file(file: OpenFile, path: Path) {
  match Disk.sync_yielding(file, true) {
    :done => {}
    :failed(reason) => fail io.error(path, reason)
    :canceled => fail io.error(path, :canceled)
    else => fail io.error(path, :other)
  }
}
