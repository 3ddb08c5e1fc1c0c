import file_trees
import io
import system { FakeDisk }
import tasks
import unix

with Fs, Disk, FileInfo, FileControl = FakeDisk.new(), Process = unix.FakeProcess.new()

fn one_step() -> List<u8> { List.filled(sync_step, u8(7)) }

test "a file is synced as it's written, and isn't saved if such a sync fails" {
  io.save("out", "old")
  does_fail = each(false, true)
  Fs.failing_syncs = Int(does_fail)
  save_or_print("out", add => {
    add(one_step())
    _ = tasks.sleep(1s)
    expect Fs.failing_syncs == 0
  }) catch _ {
    expect does_fail
  }

  expect io.read("out").size == if does_fail { 3 } else { sync_step }
  expect io.list_names(".") == ["out"]
}

test "so is a file in a tree" {
  does_fail = each(false, true)
  options = system.TreeOptions { max_total_bytes: Size.largest() }
  file_trees.save_tree_with("out", options, (edit tree) => {
    Fs.failing_syncs = Int(does_fail)
    add_file(edit tree, "out", "part", add => {
      add(one_step())
      _ = tasks.sleep(1s)
      expect Fs.failing_syncs == 0
    })
  }) catch _ {
    expect does_fail
  }

  expect io.exists("out/part") == not does_fail
}

test "a link is followed" {
  io.save("real", "old")
  file_details.make_symlink("real", "link")
  save_or_print("link", add => add("new"))
  expect io.read_text("real") == "new"
}
