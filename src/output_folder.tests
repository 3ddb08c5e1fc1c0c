import file_details
import file_trees
import io
import system { FakeDisk }
import tasks
import unix
import ./syncing { sync_step }

with Fs, Disk, FileInfo, FileControl = FakeDisk.new(), Process = unix.FakeProcess.new()

test "a part is synced as it's written, and isn't saved if such a sync fails" {
  does_fail = each(false, true)
  options = system.TreeOptions { max_total_bytes: Size.largest() }
  file_trees.save_tree_with("out", options, (edit tree) => {
    Fs.failing_syncs = Int(does_fail)
    add_file(edit tree, "out", "part", add => {
      add(List.filled(sync_step, u8(7)))
      _ = tasks.sleep(1s)
      expect Fs.failing_syncs == 0
    })
  }) catch _ {
    expect does_fail
  }

  expect io.exists("out/part") == not does_fail
}

// More than are synced at a time.
const count = 20

// Returns whether it succeeded. The library syncs nothing, unless it keeps the folder out of reach.
fn save_unlisted(folder: Path) -> Bool {
  save(
    folder,
    count,
    max_listed: 0,
    (edit tree) => for index in 0..count {
      add_file(edit tree, folder, part_name(index, count), add => add("{index}\n"))
    },
  ) catch _ {
    return false
  }

  true
}

fn has_every_part(folder: Path) -> Bool {
  io.list_names(folder).map(name => io.read_text("{folder}/{name}"))
    == List.filled_by(count, index => "{index}\n")
}

// Linux's numbers for a disk that can be synced as a whole, and for one that can't.
const ext4 = 0xef53
const overlay = 0x794c7630

test "a folder that's too large to list is whole or missing after any fault and a power cut" {
  set_time_limit(120s)
  Fs.file_system = each(ext4, overlay)
  changes = each(0..100)
  if each(false, true) { Fs.power_loss_after = changes } else { Fs.failing_changes = [changes] }
  is_saved = save_unlisted("out")
  expect is_saved or changes < 99  // So every change has had its fault.

  Fs.failing_changes = []
  Disk.restart(each(0..3))
  expect if io.exists("out") { has_every_part("out") } else { not is_saved }
}

test "a folder that's too large to list isn't listed while it has parts" {
  Fs.file_system = each(ext4, overlay)
  expect save_unlisted(each("out", "out/"))
  expect FileInfo.read_folder.calls.all(call => call.result is :ok(found) and found.size < count)
}

test "a folder of very many parts is saved even if its name is too long to find it by" {
  name = "x".repeat(250)
  expect save_unlisted("./{name}")
  Disk.restart(0)
  expect has_every_part("./{name}")
}

test "very many parts are accepted just when their unfinished folder can be found by name" {
  name = "x".repeat(each(238, 239))
  save("./{name}", 0, (edit _tree) => {
    expect can_save(name, 10_001) == (unfinished.find("./{name}") is not none)
  })
}

expect can_save("x".repeat(239), 10_000)
expect can_save("{"x".repeat(239)}/{"é".repeat(119)}//", 10_001)
expect not can_save("a/{"é".repeat(120)}/", 10_001)

test "an empty folder is refused if its group or mode can't be kept, even with no error" {
  io.make_folders("out")
  file_details.chown("out", none, 50)
  file_details.chmod("out", 0o2770)
  is_quiet = each(false, true)
  if each(false, true) {
    FileControl.chown_in.answer_next(if is_quiet { :done } else { :failed(:denied) })
  } else {
    FileControl.chmod_in.answer_next(if is_quiet { :done } else { :failed(:denied) })
  }

  expect save("out", 1, (edit _tree) => panic("no part is written")) fails UnusableFolder { .. }

  expect io.list_names(".") == ["out"] and file_details.metadata("out", false)?.mode == 0o2770
}

test "an empty folder is used though a killed run's has been opened up and can't be removed" {
  io.make_folders(".partial-tree-of-out/.partial-tree-1")
  io.save(".partial-tree-of-out/.partial-tree-1/part-01", "old")
  file_details.make_folder("out", 0o700)
  expect save_unlisted("out") and has_every_part("out")
  expect file_details.metadata("out", false)?.mode == 0o700
}
