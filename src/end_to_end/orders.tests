// The order that a seed gives, and what a record is.
import server/scenarios { CommandResult, read_file, read_file_bytes, run_command, write_file }
import ../main { five, names_in, numbered_lines, numbers, output_digest, refusal, with_tool }

// People keep seeds to repeat their experiments, so these orders must never change.
test "a seed has one order, wherever the records come from and go" with scenarios {
  with_tool(() => {
    shuffled = "e\na\nb\nc\nd\n"
    expect run_command("in --seed 1") == CommandResult { stdout: shuffled }
    expect run_command("--seed 1", input: five) == CommandResult { stdout: shuffled }
    expect run_command("- --seed 1", input: five) == CommandResult { stdout: shuffled }
    expect run_command("in --seed 2").stdout != shuffled

    expect run_command("in --seed 1 --out in") == CommandResult {}
    expect read_file("in") == shuffled
  })
}

test "a record is any bytes, and the last is given a newline" with scenarios {
  with_tool(() => {
    expect run_command("-s 1", input: "") == CommandResult {}
    expect run_command("-s 1", input: "\n\n") == CommandResult { stdout: "\n\n" }
    expect run_command("-s 1", input: "a") == CommandResult { stdout: "a\n" }

    odd: List<u8> = [0xef, 0xbb, 0xbf, 0, 0xff, '\r', '\n']
    expect run_command("-s 1 -o out", input: odd) == CommandResult {}
    expect read_file_bytes("out") == odd
  })
}

test "an input that's over the budget has one order, and leaves no piles" with scenarios {
  with_tool(() => {
    write_file("big", numbers())
    write_file("piles/other", "")
    result = run_command("big -s 1 -m 64K -T piles")
    expect result.stdout.lines().first_items(4) == ["7087", "9891", "7696", "7935"]
    expect result.stdout.lines().sorted() == numbers().lines().sorted()
    expect run_command("-s 1 -m 64K -T piles", input: numbers()) == result
    expect names_in("piles") == ["other"]

    expect run_command("big -s 1 -m 64K -T x") == refusal(1, "\"x\": no such file or folder")
  })
}

test "uneven groups keep their saved orders in memory" with scenarios {
  with_tool(() => {
    events =
      "1\tu2\n2\tu0\n3\tu0\n4\tu0\n5\tu4\n6\tu2\n7\tu0\n8\tu0\n9\tu0\n10\tu3\n11\tu1\n12\tu0\n"
    u0 = "2\tu0\n3\tu0\n4\tu0\n7\tu0\n8\tu0\n9\tu0\n12\tu0\n"
    write_file("events", events)
    expect run_command("events -s 1 -g 2 -m 64M")
      == CommandResult { stdout: "10\tu3\n1\tu2\n6\tu2\n11\tu1\n{u0}5\tu4\n" }
    expect run_command("-s 7 -g 2 -m 100M", input: events)
      == CommandResult { stdout: "1\tu2\n6\tu2\n{u0}5\tu4\n10\tu3\n11\tu1\n" }
  })
}

test "uneven groups, and plain records, keep their saved orders in piles" with scenarios {
  with_tool(() => {
    skewed = numbered_lines(1000, n => "{n}\tu{60 * (n * 7919 % 10007).pow(3) / 10007.pow(3)}")
    write_file("events", skewed)
    expect output_digest("events -s 1 -g 2 -m 64K -T .")
      == "d1d0015078a368b3a32c7b36fd528754ac73a297426fb11fedc9dbfce3f19682"

    mostly_one = numbered_lines(1100, n => if n % 40 == 0 { "{n}\tu{n / 80}" } else { "{n}\ta" })
    expect output_digest("-s 2 -g 2 -m 64K -T .", mostly_one)
      == "58a1fad478eab28cf470def9ecf3bb41c362efc5d8eff2ff57af576752f2ef4b"

    expect output_digest("-s 3 -m 64K -T .", numbered_lines(3000, n => "{n}"))
      == "8458bf653060236540d1df8266d1263abe00fa8de207fc75c5bb93fb7513adac"
  })
}
