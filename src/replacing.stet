// Lets a folder of parts take the place of an empty one, without changing who may use it.
import io
import system { OpenFile }
import ./access { Access }
import ./file_kinds { is_empty, is_empty_folder }
import ./unfinished

// An empty folder was refused, and is as it was.
pub data UnusableFolder { why: LogLine }

pub UnusableFolder is Shown {
  fn text(self) -> LogLine { "{@why} (name a new folder inside it)" }
}

// An unfinished folder that has been given the access of the empty one.
pub type Replacement { unfinished: OpenFile, wanted: Access }

// Call it before any part is written, so that the parts get what any new file in `folder` would.
pub fn Replacement.begin(folder: Path) -> Replacement {
  wanted = access.at(folder) else fail cannot_keep(folder)
  found = unfinished.search(folder) else fail cannot_keep(folder)
  if not is_empty(found) or not wanted.give_to(found) { fail cannot_keep(folder) }
  Replacement { unfinished: found, wanted }
}

// Refuses it unless the parts went into it, and `folder` has had no `chmod` in the meantime.
pub fn Replacement.confirm(take self, folder: Path) {
  if is_empty(@unfinished) or access.at(folder) != @wanted { fail cannot_keep(folder) }
}

fn cannot_keep(folder: Path) -> UnusableFolder {
  UnusableFolder {
    why: "{quoted_line(folder.display())}: its owner, group, mode and access lists can't be kept",
  }
}

// If a save failed for this reason, and a new folder inside this one might do, this says so. That's
// the case for `.`, a link, a mount or another user's folder.
pub fn advice(folder: Path, reason: system.FsError) -> UnusableFolder? {
  is_about_place = reason is :exists | :invalid | :denied | :busy | :read_only | :cross_device
  if not (is_about_place and is_empty_folder(folder)) { return none }
  UnusableFolder { why: "{io.error(folder, reason)}" }
}
