// All that we suppose about how `file_trees` saves a folder. It doesn't lend out the folder that
// it's filling, but we need that to sync the parts and to set their access. So this finds it on the
// disk.
//
// 1. To save NAME, the library makes the hidden folder .partial-tree-of-NAME beside it. The
//    *unfinished* folder is the only one in there, and is renamed to NAME at the end.
// 2. If that hidden name would be too long, it makes up another.
// 3. If it can't remove what a killed run left, it works inside that, under the same hidden name.
// 4. To sync the unfinished folder, it lists all of it at once.
//
// Its documentation gives only that name. If a later version differs, nothing is found here. Then
// saves are slower, an empty folder is refused, and the tests of output_folder.stet fail.
import file_trees
import system { Disk, OpenFile }
import unix { FileInfo }

const hidden_prefix = ".partial-tree-of-"
const max_name = 255

// The memory that the library's listing takes for each part.
pub const bytes_per_listed_part = 70

// The library keeps open the parent (twice), the hidden folder, its lock, the unfinished folder and
// one part.
pub const files_kept_open = 6

// Whether `find` works for a folder at this path.
pub fn has_known_name(folder: Str) -> Bool {
  name = folder.split('/').filter(part => not part.is_empty()).last() else ""
  hidden_prefix.size + system.raw_name_bytes(name).size <= max_name
}

// Opens the unfinished folder that's being saved as `folder`, unless its hidden name is made up.
pub fn find(folder: Path) -> OpenFile? {
  :ok(parent) = Disk.open_to_change(:path(folder)) else return none
  find_in(parent, concat([hidden_prefix, (try folder.name()).bytes]))
}

// Does what `find` does, before any part is written. Ours is empty then, and a killed run's isn't.
pub fn find_empty(folder: Path) -> OpenFile? {
  found = try find(folder)
  :ok([]) = FileInfo.read_folder(found) else return none
  found
}

// Does what `find` does, even for a made-up name. `folder` has to exist.
pub fn search(folder: Path) -> OpenFile? { find(folder) else find_made_up(folder) }

// No other folder's made-up name can be opened through `parent`.
fn find_made_up(folder: Path) -> OpenFile? {
  :ok(parent) = Disk.open_to_change(:path(folder)) else return none
  :ok(listed) = Disk.open(:path("{folder}/.."), :read, :private) else return none
  while FileInfo.read_names(listed, false) is :ok(entries) and not entries.is_empty() {
    for entry in entries {
      is_made_up =
        file_trees.is_unfinished(entry.name) and not entry.name.starts_with(hidden_prefix)
      if is_made_up and entry.kind is :folder and find_in(parent, entry.name) is some(found) {
        return found
      }
    }
  }

  none
}

fn find_in(parent: OpenFile, hidden_name: [u8]) -> OpenFile? {
  hidden = try open_in(parent, hidden_name)
  :ok(entries) = FileInfo.read_folder(hidden) else return none
  if entries.any(entry => entry.name == hidden_name) { return find_in(hidden, hidden_name) }
  only = try entries.first_where(entry => entry.kind is :folder)
  open_in(hidden, only.name)
}

pub fn open_in(folder: OpenFile, name: [u8]) -> OpenFile? {
  :ok(file) = Disk.open(folder.entry(name), :manage, :private) else return none
  file
}
