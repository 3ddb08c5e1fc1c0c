import file_details
import system { FakeDisk }
import tasks
import unix
import ./syncing { sync_step }

with Fs, Disk, FileInfo, FileControl = FakeDisk.new(), Process = unix.FakeProcess.new()

test "a file is synced as it's written, and isn't saved if such a sync fails" {
  io.save("out", "old")
  does_fail = each(false, true)
  Fs.failing_syncs = Int(does_fail)
  save_or_print("out", add => {
    add(List.filled(sync_step, u8(7)))
    _ = tasks.sleep(1s)
    expect Fs.failing_syncs == 0
  }) catch _ {
    expect does_fail
  }

  expect io.read("out").size == if does_fail { 3 } else { sync_step }
  expect io.list_names(".") == ["out"]
}

test "a file is saved through a link" {
  io.save("real", "old")
  file_details.make_symlink("real", "link")
  save_or_print("link", add => add("new"))
  expect io.read_text("real") == "new"
}
