// Tells what a path leads to, before anything is read or written there.
import file_details
import io
import system { Disk, OpenFile }
import unix { FileInfo }

// Whether it's a regular file or a free name for one, and not a link, a pipe or a device.
pub fn is_ordinary(path: Path) -> Bool {
  text = path.display()
  if text.starts_with("/dev/") or text.ends_with("/") { return false }
  details = file_details.metadata(path, false) catch _ { return false }
  (details?.kind else :file) is :file
}

// Whether it leads to something that's written directly, such as a pipe or a terminal.
pub fn is_stream(path: Path) -> Bool {
  // Opening it will report the failure.
  found = io.stat(path) catch _ { return false }
  found?.kind is some(:pipe | :socket | :char_device)
}

// One that can't be listed counts as empty, and the library refuses it.
pub fn is_empty_folder(path: Path) -> Bool {
  found = io.stat(path) catch _ { return false }  // Saving it will report the failure.
  if found?.kind != :folder { return false }
  :ok(folder) = Disk.open(:path(path), :read, :private) else return true
  is_empty(folder)
}

pub fn is_empty(folder: OpenFile) -> Bool { FileInfo.read_names(folder, true) is not :ok([_, ..]) }
