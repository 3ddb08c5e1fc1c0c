// Makes temporary files. The limits in package.stet allow just one name in their folder, since the
// runtime follows no link out of a folder that the program may edit.
import io
import system { Disk, OpenFile }
import ./open_files

// No file ever has this name. Each is a draft of it, and any number of runs can have those at once.
const name = ".fairshuffle-pile"

// Returns an empty file that only this user can read. It has a name for just a moment, so its space
// is freed when it's dropped or the program is killed.
pub fn create(folder: Path) -> io.File {
  open_files.check_free(1 + open_files.spare)
  parent = open_folder(folder)
  file = match Disk.draft(parent, name, :anything, 0o600) {
    :ok(draft) => io.File.of(draft, folder.display())
    :failed(:is_folder) => fail io.error(place_in(folder), :is_folder)
    :failed(reason) => fail io.error(folder, reason)
  }

  if Disk.unlink(file.handle) is :failed(reason) { fail file.error(reason) }
  file
}

fn open_folder(folder: Path) -> OpenFile {
  match Disk.open_to_change(:path(place_in(folder))) {
    :ok(opened) => opened
    :failed(reason) => fail io.error(folder, reason)
  }
}

fn place_in(folder: Path) -> Path { "{folder}/.fairshuffle-pile" }
