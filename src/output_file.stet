// Saves one file, whole or not at all, or else writes to a stream.
import io
import system { Disk, OpenFile }
import ./file_kinds
import ./syncing { sync_file, sync_while }

// Does what `io.save_or_print` does, but syncs as it writes.
pub fn save_or_print<E>(out: Path?, fill: fn(fn([u8]) fails io.Error) fails E | io.Error) {
  if out is some(path)
      and file_kinds.is_ordinary(path)
      and path.name() is some(name)
      and Disk.open_to_change(:path(path)) is :ok(folder)
      and Disk.draft(folder, name.bytes, :writable, none) is :ok(draft) {
    save_draft(draft, path, fill) catch e {
      _ = as_cleanup(() => Disk.unlink(draft))
      fail e
    }

    as_cleanup(() => io.sync_parent(path))
  } else {
    // It also says why, if there could be no draft.
    io.save_or_print(out, fill)
  }
}

fn save_draft<E>(
  draft: OpenFile,
  path: Path,
  fill: fn(fn([u8]) fails io.Error) fails E | io.Error,
) {
  var size: Size = 0
  sync_while(
    wrote => fill(bytes => {
      draft.write_at(size, bytes) catch reason { fail io.error(path, reason) }
      size += bytes.size
      wrote(bytes.size)
    }),
    () => sync_file(draft, path),
  )

  sync_file(draft, path)
  match Disk.publish(draft, false, false) {
    :done => {}
    :failed(reason) => fail io.error(path, reason)
    :canceled => fail io.error(path, :canceled)
    else => fail io.error(path, :other)
  }
}
