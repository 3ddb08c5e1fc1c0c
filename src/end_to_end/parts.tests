// How --parts divides the output, and which folders it may use.
import file_details
import io
import tasks
import server/scenarios {
  CommandResult, main_host, read_file, run_command, start_command, write_file,
}
import ../main {
  five, group_and_mode, make_shared_folder, names_in, numbered_lines, refusal, staff, with_tool,
}

test "README.md's example splits a table with each user in one part" with scenarios {
  with_tool(() => {
    early = "ann,open\nbob,open\nann,search\ncy,open\ndee,open\n"
    late = "bob,buy\nann,buy\neve,open\ncy,search\ndee,buy\n"
    write_file("events.csv", "user,event\n{early}{late}")
    options = "--seed 42 --csv --header --group-by user --parts 70%,30% --out split"
    expect run_command("events.csv {options}") == CommandResult {}
    expect read_file("split/part-1")
      == "user,event\nann,open\nann,search\nann,buy\nbob,open\nbob,buy\ncy,open\ncy,search\n"
    expect read_file("split/part-2") == "user,event\neve,open\ndee,open\ndee,buy\n"
  })
}

test "parts go in a new folder, in the order that one file would have" with scenarios {
  with_tool(() => {
    expect run_command("in -s 1 -p 1,40%,0,rest -o out") == CommandResult {}
    expect names_in("out") == ["part-1", "part-2", "part-3", "part-4"]
    parts = names_in("out").filter_map(name => read_file("out/{name}"))
    expect parts == ["e\n", "a\nb\n", "", "c\nd\n"]

    // The names sort in order, however many there are.
    expect run_command("in -s 1 -p {"10%,".repeat(9)}10% -o ten") == CommandResult {}
    expect names_in("ten").filter_map(name => read_file("ten/{name}")).join("") == parts.join("")
    expect names_in("ten")[0] == "part-01"
  })
}

test "a group stays in the part where it begins, even if that leaves the next empty"
    with scenarios {
  with_tool(() => {
    write_file(
      "events.csv",
      "1,ann\n2,bob\n3,cy\n4,ann\n5,bob\n6,ann\n7,dee\n8,ann\n9,eve\n10,dee\n",
    )
    expect run_command("events.csv -s 71 -g 2 -t , -p 25%,2,rest -o split") == CommandResult {}
    expect read_file("split/part-1") == "3,cy\n1,ann\n4,ann\n6,ann\n8,ann\n"
    expect read_file("split/part-2") == ""
    expect run_command("split/part-3 -s 1").stdout.lines().sorted()
      == ["10,dee", "2,bob", "5,bob", "7,dee", "9,eve"]
    expect run_command("split/part-1 split/part-2 -s 2").stdout
      == "6,ann\n1,ann\n8,ann\n4,ann\n3,cy\n"
  })
}

test "parts are refused if they don't add up, or their folder is in use" with scenarios {
  with_tool(() => {
    expect run_command("in -s 1 -p 3,1 -o out")
      == refusal(1, "the parts add up to 4 records, but the input has 5")
    expect run_command("-s 3 -p 3,1 -o out", input: five)
      == refusal(1, "the parts add up to 4 records, but the input has 5")
    expect run_command("in -s 1 -p 80%,10% -o out").exit_code == 2
    expect run_command("in -s 1 -p 3,2") == refusal(2, "--parts needs --out (see --help)")
    expect names_in(".") == ["data", "in"]  // The simulated machine comes with data/.

    write_file("out/part-9", "old\n")
    expect run_command("in -s 1 -p 3,2 -o out") == refusal(1, "\"out\": it already exists")
    expect names_in("out") == ["part-9"]
  })
}

test "an empty folder keeps its group and mode, and its parts get that group" with scenarios {
  with_tool(() => {
    make_shared_folder("split")
    expect run_command("in -s 1 -p 80%,20% -o split") == CommandResult {}
    expect group_and_mode("split") == (staff, 0o2770)
    expect group_and_mode("split/part-1") == (staff, 0o644)
    expect read_file("split/part-2") == "d\n"
  })
}

test "a new folder inside one that's in use can be written and read back" with scenarios {
  with_tool(() => {
    write_file("team/note.txt", "kept\n")
    expect run_command("-s 6 -p 80%,20% -o team/new", input: numbered_lines(10, n => "{n}"))
      == CommandResult {}
    expect run_command("team/new/part-2 team/note.txt -s 7").stdout == "8\n9\nkept\n"
  })
}

test "an empty folder that's refused is left alone, with advice that works" with scenarios {
  with_tool(() => {
    make_shared_folder("split")
    (out, why) = each(
      ("split/.", "the path or the operation is invalid"),
      ("link", "it already exists"),
      ("split", "it already exists"),
    )
    main_host().run_function(() => {
      file_details.make_symlink("split", "link")
      if out == "split" { file_details.chown("split", 1234, none) }
    })

    expect run_command("in -s 1 -p 2,rest -o {out}")
      == refusal(1, "\"{out}\": {why} (name a new folder inside it)")
    expect names_in(".") == ["data", "in", "link", "split"] and names_in("split") == []
    expect group_and_mode("split") == (staff, 0o2770)
    expect run_command("in -s 1 -p 2,rest -o {out}/new") == CommandResult {}
  })
}

test "a folder that's made or changed during a run is left alone" with scenarios {
  with_tool(() => {
    if each(false, true) { main_host().run_function(() => io.make_folders("split")) }
    process = start_command("-s 1 -p 2,rest -o split")
    _ = tasks.sleep(1s)
    make_shared_folder("split")
    process.type_bytes(five)
    process.close_input()
    expect process.wait_for_exit(1m) == 1
    expect process.stderr().ends_with("(name a new folder inside it)\n")
    expect names_in(".") == ["data", "in", "split"] and names_in("split") == []
    expect group_and_mode("split") == (staff, 0o2770)
  })
}
