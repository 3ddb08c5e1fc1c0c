// How --group-by and --separator choose the groups.
import server/scenarios { run_command }
import ../main { refusal, with_tool }

test "records that share a field come out together" with scenarios {
  with_tool(() => {
    expect run_command("-s 1 -g 1", input: "a\t1\nb\t2\nc\t3\na\t4\nb\t5").stdout
      == "c\t3\na\t1\na\t4\nb\t2\nb\t5\n"
    expect run_command("-s 1 -g 2 -t ,", input: "1,a\r\n2,b\r\n3,a").stdout == "1,a\r\n3,a\n2,b\r\n"

    keyed = List.filled_by(5000, n => "{n}\t{n % 1000}\n").join("")
    expect run_command("-s 1 -g 2 -m 64K -T .", input: keyed).stdout.lines().first_items(6)
      == ["208\t208", "1208\t208", "2208\t208", "3208\t208", "4208\t208", "374\t374"]
  })
}

test "a key keeps its case, may be empty, and leaves out the CR of a CR LF" with scenarios {
  with_tool(() => {
    input = "1\tann\r\n2\t\n3\tbob\tx\n4\tann\n5\t\r\n6\tAnn\n7\tbob"
    expect run_command("-s 18446744073709551615 -g 2", input: input).stdout
      == "1\tann\r\n4\tann\n2\t\n5\t\r\n6\tAnn\n3\tbob\tx\n7\tbob\n"
  })
}

test "a record that's larger than the budget stays with its group" with scenarios {
  with_tool(() => {
    long = "3\tann\t{"x".repeat(70_000)}\n"
    input = "1\tann\n2\tbob\n{long}4\tcy\n5\tbob\n6\tann\n7\tdee\n"
    expect run_command("-s 8 -g 2 -m 64K -T .", input: input).stdout
      == "1\tann\n{long}6\tann\n7\tdee\n2\tbob\n5\tbob\n4\tcy\n"
  })
}

test "as a --separator, a backslash and a t are a tab, and a backslash is itself" with scenarios {
  with_tool(() => {
    expect run_command(`-s 1 -g 2 -t '\t'`, input: "1\ta\n2\tb\n3\ta\n").stdout
      == "1\ta\n3\ta\n2\tb\n"
    expect run_command(`-s 1 -g 2 -t '\'`, input: "1\\a\n2\\b\n3\\a\n").stdout
      == "1\\a\n3\\a\n2\\b\n"
    expect run_command(`in -s 1 -g 1 -t '\n'`).exit_code == 2
  })
}

test "a field that's missing or badly described is refused" with scenarios {
  with_tool(() => {
    expect run_command("-s 1 -g 2", input: "a\t1\nb,2\n")
      == refusal(1, "line 2 has no field 2 (see --separator)")
    expect run_command("in -s 1 -g 0") == refusal(2, "--group-by: must be 1 or more (see --help)")
    expect run_command("in -s 1 -t ,") == refusal(2, "--separator needs --group-by (see --help)")
    expect run_command("in -s 1 -g 1 -t ab")
      == refusal(2, "--separator: must be one ASCII character, and not a newline (see --help)")
  })
}
