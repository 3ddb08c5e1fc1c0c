import file_changes
import system { FakeDisk }
import ./plan { Plan }

with Fs, Disk, FileInfo, FileControl = FakeDisk.new(), Stdin = system.FakeStdin.new("")

fn pile_of(records: [Text]) -> Pile {
  file = file_changes.create_unnamed(".")
  file.write_at(0, records.join(""))
  Pile { file, size: records.sum(record => record.size), records: records.size, seed: 0 }
}

test "all but the first of a busy group's records are set aside, and even groups are left" {
  plan = Plan {
    room: 1,
    chunk: each(5, 100),
    window: 9,
    max_piles: 8,
    pile_buffer: 0,
    cores: each(1, 2),
  }

  uneven = List.filled_by(60, n => "{if n % 3 == 0 { n } else { 1 }},{"x".repeat(n % 20)}\n")
  even = List.filled_by(200, n => "{n},\n")
  var piles: List<Pile> = [pile_of(uneven), pile_of(even), pile_of(uneven[..50])]
  for _ in 0..3 { piles.push(pile_of(["small,\n"])) }
  set_aside(edit piles, Settings { plan, format: :lines(','), key: 1, temp_folder: "." })

  expect piles[1].aside is none
  for (at, size) in [(0, 60), (2, 50)] {
    aside = piles[at].aside else panic("nothing was set aside")
    busy = uneven[2..size].filter(record => record.starts_with("1,"))
    others = uneven[..2] + uneven[2..size].filter(record => not record.starts_with("1,"))
    expect aside.file.read_all() == busy.join("").bytes and aside.records == busy.size
    expect piles[at].file.read_all() == others.join("").bytes and piles[at].records == others.size
  }
}

test "a busy group is found among CSV rows whose text looks like other rows" {
  plan = Plan { room: 1, chunk: 100, window: 9, max_piles: 8, pile_buffer: 0 }
  rows = List.filled_by(60, n => "{["ann", `"ann"`][n % 2]},\"{"bob,\n".repeat(20)}{n}\"\n")
  var piles: List<Pile> = [pile_of(rows), pile_of(["small,\n"]), pile_of(["small,\n"])]
  set_aside(edit piles, Settings { plan, format: :csv(','), key: 1, temp_folder: "." })

  aside = piles[0].aside else panic("nothing was set aside")
  expect aside.file.read_all() == rows[1..].join("").bytes and aside.records == 59
}
