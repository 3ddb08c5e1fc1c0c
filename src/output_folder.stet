// Saves a folder of parts, whole or not at all.
import error
import file_trees
import io
import system { Disk, OpenFile }
import tasks
import unix { FileControl, FileInfo }
import ./access
import ./file_kinds { is_empty, is_empty_folder }
import ./syncing { sync_file, sync_while }

// Small files spend their syncs waiting, so this many are synced at a time.
const part_syncers = 16

pub fn part_name(index: Int, count: Int) -> Text { "part-{(index + 1).zero_pad("{count}".size)}" }

// To sync a folder the library lists it, at 70 bytes a name, so one that has more is synced here.
const max_listed_parts = 10_000

// The memory that so many parts take as they're saved: each one's end, and any listing.
pub fn cost_of_parts(count: Size) -> Size {
  count * if count <= max_listed_parts { 8 + 70 } else { 8 }
}

// The most files that are open to save so many parts, or to remove them.
pub fn files_for_parts(count: Size) -> Size {
  14 + if count <= max_listed_parts { 0 } else { part_syncers }
}

// The library keeps an unfinished folder under this and its own name, if those fit in one name.
const hidden_prefix = ".partial-tree-of-"
const max_name = 255

// Whether that many parts can be saved within the budget, which takes finding the unfinished ones.
pub fn can_save_folder(folder: Str, count: Int) -> Bool {
  name = folder.split('/').filter(part => not part.is_empty()).last() else ""
  count <= max_listed_parts or hidden_prefix.size + system.raw_name_bytes(name).size <= max_name
}

// Saves a folder of `count` parts, which `fill` adds under their `part_name`s. It may take the
// place of an empty folder, and then has the same access.
pub fn save_folder<E>(
  folder: Path,
  count: Int,
  max_listed: Int = max_listed_parts,
  fill: fn(edit file_trees.TreeWriter) fails E | error.Error | io.Error | UnusableFolder,
) {
  is_replacing = is_empty_folder(folder)
  options = system.TreeOptions {
    max_total_bytes: Size.largest(),
    mode: 0o666,
    allow_empty_target: is_replacing,
  }

  save_tree(folder, options, count, max_listed, (edit tree) => if is_replacing {
    keep_access(folder, () => fill(edit tree))
  } else {
    fill(edit tree)
  }) catch error.Error(e) {
    if system.fs_error_of(e) is some(reason)
        and is_about_place(reason)
        and is_empty_folder(folder) {
      fail UnusableFolder { why: "{io.error(folder, reason)}" }
    }

    fail e
  }
}

// An empty folder was refused, and is as it was.
pub data UnusableFolder { why: LogLine }

pub UnusableFolder is Shown {
  fn text(self) -> LogLine { "{@why} (name a new folder inside it)" }
}

// Whether another place might do, as it might for `.`, a link, a mount or another user's folder.
fn is_about_place(reason: system.FsError) -> Bool {
  reason is :exists | :invalid | :denied | :busy | :read_only | :cross_device
}

// Gives the unfinished folder the access of the empty one before `fill` is called, so that the
// parts get what any new file there would.
fn keep_access<E>(folder: Path, fill: fn() fails E | UnusableFolder) {
  refusal = UnusableFolder {
    why: "{quoted_line(folder.display())}: its owner, group, mode and access lists can't be kept",
  }

  wanted = access_at(folder) else fail refusal
  unfinished = (find_unfinished(folder) else search_for_unfinished(folder)) else fail refusal
  if not is_empty(unfinished) or not wanted.give_to(unfinished) { fail refusal }
  fill()

  // One that's still empty was left by a killed run. And a long run leaves time for a `chmod`.
  if is_empty(unfinished) or access_at(folder) != wanted { fail refusal }
}

fn access_at(path: Path) -> access.Access? {
  :ok(folder) = Disk.open(:path(path), :read, :private) else return none
  access.of(folder)
}

fn save_tree<E>(
  folder: Path,
  tree_options: system.TreeOptions,
  count: Int,
  max_listed: Int,
  fill: fn(edit file_trees.TreeWriter) fails E | error.Error | io.Error,
) {
  if count <= max_listed { return file_trees.save_tree_with(folder, tree_options, fill) }

  file_trees.save_tree_with(
    folder,
    system.TreeOptions { ..tree_options, durable: false },
    (edit tree) => {
      // Ours is still empty, and one that a killed run left isn't.
      unfinished = find_unfinished(folder) else fail OutOfReach {}
      :ok([]) = FileInfo.read_folder(unfinished) else fail OutOfReach {}
      fill(edit tree)
      sync_parts(unfinished, count, folder)
    },
  ) catch OutOfReach(_) {
    return file_trees.save_tree_with(folder, tree_options, fill)
  }

  as_cleanup(() => io.sync_parent(folder))
}

// The library keeps the unfinished folder somewhere else, as it does if its name is very long.
data OutOfReach {}

fn sync_parts(unfinished: OpenFile, count: Int, folder: Path) {
  match FileControl.sync_filesystem(unfinished) {
    :done => return
    :failed(:invalid | :busy) => {}  // Some disks, such as a container's, can't be synced whole.
    :failed(reason) => fail io.error(folder, reason)
    :canceled => fail io.error(folder, :canceled)
    else => fail io.error(folder, :other)
  }

  tasks.each_index(
    part_syncers,
    first => for index in first..count by part_syncers {
      file = open_in(unfinished, part_name(index, count)) else fail io.error(folder, :other)
      sync_file(file, folder)
    },
  )

  sync_file(unfinished, folder)
}

// Does what `tree.add_file` does, for a tree that's being saved as `folder`.
pub fn add_file<E>(
  edit tree: file_trees.TreeWriter,
  folder: Path,
  name: Str,
  fill: fn(fn([u8]) fails error.Error) fails E | error.Error,
) {
  tree.add_file(
    name,
    add => sync_while(
      wrote => fill(bytes => {
        add(bytes)
        wrote(bytes.size)
      }),
      // If it isn't found, that only costs time, since all of them are synced at the end.
      () => if find_unfinished(folder) is some(found) and open_in(found, name) is some(file) {
        sync_file(file, folder)
      },
    ),
  )
}

// The library doesn't lend out a tree's files, but it says where they're kept.
fn find_unfinished(folder: Path) -> OpenFile? {
  :ok(parent) = Disk.open_to_change(:path(folder)) else return none
  tree_in(parent, concat([hidden_prefix, (try folder.name()).bytes]))
}

// For a long name it makes up another, and no other such name can be opened through `parent`. The
// folder has to exist.
fn search_for_unfinished(folder: Path) -> OpenFile? {
  :ok(parent) = Disk.open_to_change(:path(folder)) else return none
  :ok(listed) = Disk.open(:path("{folder}/.."), :read, :private) else return none
  while FileInfo.read_names(listed, false) is :ok(entries) and not entries.is_empty() {
    for entry in entries {
      is_made_up =
        file_trees.is_unfinished(entry.name) and not entry.name.starts_with(hidden_prefix)
      if is_made_up and entry.kind is :folder and tree_in(parent, entry.name) is some(tree) {
        return tree
      }
    }
  }

  none
}

// If the library couldn't remove what a killed run left, it works inside that, under the same name.
fn tree_in(parent: OpenFile, hidden_name: [u8]) -> OpenFile? {
  hidden = try open_in(parent, hidden_name)
  :ok(entries) = FileInfo.read_folder(hidden) else return none
  if entries.any(entry => entry.name == hidden_name) { return tree_in(hidden, hidden_name) }
  tree = try entries.first_where(entry => entry.kind is :folder)
  open_in(hidden, tree.name)
}

fn open_in(folder: OpenFile, name: [u8]) -> OpenFile? {
  :ok(file) = Disk.open(folder.entry(name), :manage, :private) else return none
  file
}
