// What a run says and leaves behind when something is missing or fails.
import server/scenarios {
  check_all_or_nothing, read_file, run_command, set_disk_fault, start_command, write_file,
}
import ../main { group_and_mode, make_shared_folder, numbers, refusal, staff, with_days, with_tool }

// Long records, so that a few of them need piles and there are few operations to fail.
fn long_records() -> Text {
  List.filled_by(5, n => "{n % 3}\t{"x".repeat(4000 * n)}\n").join("")
}

test "a missing input or seed is refused" with scenarios {
  with_tool(() => {
    expect run_command("x -s 1 -o out") == refusal(1, "\"x\": no such file or folder")
    expect read_file("out") is none
    expect run_command("in").exit_code == 2
    expect run_command("in --seed=-1").exit_code == 2
  })
}

test "whatever fails, the output is the old one or the whole new one" with scenarios {
  set_time_limit(120s)
  with_tool(() => {
    write_file("long", long_records())
    check_all_or_nothing("long -s 1 -m 64K -g 1 -T data -o in")
  })
}

test "whatever fails, an input that's also the output is the old one or the new" with scenarios {
  set_time_limit(120s)
  with_days(() => check_all_or_nothing("mon.txt tue.txt -s 1 -o mon.txt"))
}

test "whatever fails, there are all of the parts or none" with scenarios {
  set_time_limit(120s)
  with_tool(() => check_all_or_nothing("in -s 1 -p 2,rest -o out"))
}

test "whatever fails, an empty folder has all of the parts or is as it was" with scenarios {
  set_time_limit(120s)
  with_tool(() => {
    make_shared_folder("out")
    check_all_or_nothing("in -s 1 -p 2,rest -o out")
    expect group_and_mode("out") == (staff, 0o2770)
  })
}

test "a full disk is reported, and nothing is written" with scenarios {
  with_tool(() => {
    write_file("big", numbers())
    set_disk_fault(:full)
    result = run_command("big -s 1 -m 64K -T data")
    expect result.exit_code == 1 and result.stdout == "" and result.stderr.contains("disk is full")
  })
}

test "a reader that goes away ends the tool with 141" with scenarios {
  with_tool(() => {
    process = start_command("in -s 1")
    process.close_output()
    expect process.wait_for_exit(1m) == 141
  })
}
