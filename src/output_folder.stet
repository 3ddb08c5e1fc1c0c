// Saves a folder of parts, whole or not at all.
import error
import file_trees { TreeWriter }
import io
import system { OpenFile }
import tasks
import unix { FileControl }
import ./file_kinds
import ./open_files
import ./replacing { Replacement, UnusableFolder }
import ./syncing { sync_file, sync_while }
import ./unfinished

// To sync a folder the library lists it, so one that has more parts is synced here.
const max_listed_parts = 10_000

// Small files spend their syncs waiting, so this many are synced at a time.
const part_syncers = 16

pub fn part_name(index: Int, count: Int) -> Text { "part-{(index + 1).zero_pad("{count}".size)}" }

// The memory that so many parts take as they're saved: 8 bytes for each one's end, and any listing.
pub fn cost_of_parts(count: Size) -> Size {
  count * (8 + if count <= max_listed_parts { unfinished.bytes_per_listed_part } else { 0 })
}

// The most files that are open to save so many parts, or to remove them. The spare ones are for the
// input, and for finding the unfinished folder.
pub fn files_for_parts(count: Size) -> Size {
  unfinished.files_kept_open
    + open_files.spare
    + if count <= max_listed_parts { 0 } else { part_syncers }
}

// Whether that many parts can be saved within the budget, which takes finding the unfinished ones.
pub fn can_save(folder: Str, count: Int) -> Bool {
  count <= max_listed_parts or unfinished.has_known_name(folder)
}

// Saves a folder of `count` parts, which `fill` adds under their `part_name`s. It may take the
// place of an empty folder, and then has the same access.
pub fn save<E>(
  folder: Path,
  count: Int,
  max_listed: Int = max_listed_parts,
  fill: fn(edit TreeWriter) fails E | error.Error | io.Error | UnusableFolder,
) {
  first_try = Save {
    folder,
    count,
    is_replacing: file_kinds.is_empty_folder(folder),
    syncs_itself: count > max_listed,
  }

  {
    first_try.run(fill) catch OutOfReach(_) { Save { ..first_try, syncs_itself: false }.run(fill) }
  } catch error.Error(e) {
    if system.fs_error_of(e) is some(reason) and replacing.advice(folder, reason) is some(refusal) {
      fail refusal
    }

    fail e
  }
}

// Unless it `syncs_itself`, the library does that.
data Save { folder: Path, count: Int, is_replacing: Bool, syncs_itself: Bool }

// The unfinished folder wasn't found, and no part has been written yet.
data OutOfReach {}

fn Save.run<E>(self, fill: fn(edit TreeWriter) fails E | error.Error | io.Error | UnusableFolder) {
  options = system.TreeOptions {
    max_total_bytes: Size.largest(),
    mode: 0o666,
    allow_empty_target: @is_replacing,
    durable: not @syncs_itself,
  }

  file_trees.save_tree_with(@folder, options, (edit tree) => {
    var to_sync: OpenFile? = none, replacement: Replacement? = none
    if @syncs_itself {
      to_sync = unfinished.find_empty(@folder) else fail OutOfReach {}
    }

    if @is_replacing { replacement = Replacement.begin(@folder) }

    fill(edit tree)

    if take replacement is some(begun) { begun.confirm(@folder) }
    if to_sync is some(parts) { sync_parts(parts, @count, @folder) }
  })

  if @syncs_itself { as_cleanup(() => io.sync_parent(@folder)) }
}

fn sync_parts(parts: OpenFile, count: Int, folder: Path) {
  match FileControl.sync_filesystem(parts) {
    :done => return
    :failed(:invalid | :busy) => {}  // Some disks, such as a container's, can't be synced whole.
    :failed(reason) => fail io.error(folder, reason)
    :canceled => fail io.error(folder, :canceled)
    else => fail io.error(folder, :other)
  }

  tasks.each_index(
    part_syncers,
    first => for index in first..count by part_syncers {
      file = unfinished.open_in(parts, part_name(index, count)) else fail io.error(folder, :other)
      sync_file(file, folder)
    },
  )

  sync_file(parts, folder)
}

// Does what `tree.add_file` does, for a tree that's being saved as `folder`.
pub fn add_file<E>(
  edit tree: TreeWriter,
  folder: Path,
  name: Str,
  fill: fn(fn([u8]) fails error.Error) fails E | error.Error,
) {
  tree.add_file(
    name,
    add => sync_while(
      wrote => fill(bytes => {
        add(bytes)
        wrote(bytes.size)
      }),
      // If it isn't found, that only costs time, since all of them are synced at the end.
      () => if unfinished.find(folder) is some(found)
          and unfinished.open_in(found, name) is some(file) {
        sync_file(file, folder)
      },
    ),
  )
}
