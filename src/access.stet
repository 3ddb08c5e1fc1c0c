// Who may use a folder, and the files that are made in it.
import system { Disk, OpenFile }
import unix { FileControl, FileInfo }

// The attributes that hold access lists and labels.
const list_names: [Str] = [
  "system.posix_acl_access",
  "system.posix_acl_default",
  "system.nfs4_acl",
  "security.selinux",
]

// A list that the folder lacks is empty.
pub type Access { user: Id, group: Id, mode: Mode, lists: List<List<u8>> }

type Id = Int where 0 <= it < 0xffff_ffff
type Mode = Int where 0 <= it <= 0xfff

// Returns none if it can't all be read.
pub fn at(path: Path) -> Access? {
  :ok(folder) = Disk.open(:path(path), :read, :private) else return none
  of(folder)
}

fn of(folder: OpenFile) -> Access? {
  :ok(found) = FileInfo.stat_of(folder) else return none
  var lists = List<List<u8>>()
  for name in list_names {
    match FileInfo.get_attribute(folder, name) {
      :ok(list) => lists.push(list)
      :failed(:missing | :unsupported) => lists.push([])
      :failed(_) => return none
    }
  }

  Access { user: found.user, group: found.group, mode: found.mode, lists }
}

// Returns whether the folder now has this access. The system may refuse a change, or quietly make
// another, as it does by clearing a set-group-ID bit. So this changes no more than it has to.
pub fn Access.give_to(self, folder: OpenFile) -> Bool {
  had = of(folder) else return false
  if (had.user, had.group) != (@user, @group) {
    _ = FileControl.chown_in(folder, "", @user, @group)
  }

  for index, name in list_names {
    if had.lists[index] != @lists[index] {
      _ = FileControl.set_attribute(folder, name, @lists[index])
    }
  }

  if of(folder)?.mode != @mode { _ = FileControl.chmod_in(folder, "", @mode) }
  of(folder) == self
}
