# fairshuffle

Shuffles the lines of one file or many, or the rows of CSV tables, that may be far larger than
memory. It scatters them at random among temporary piles, shuffles each pile in memory and joins
them. A pile that's too large is scattered again. The same seed and settings always give the same
order.

## Using it
Build it with `stet release -o out/fairshuffle`. Then:

```sh
seq 1000000 | awk '{ print "user" int($1 / 4) "," $1 }' > events.csv

# Shuffle it in 4 MB of memory.
out/fairshuffle events.csv --seed 42 --memory 4M --out shuffled.csv

# Keep each user's events together and in order, and write split/part-1 to split/part-3.
out/fairshuffle events.csv --seed 42 --group-by 1 --separator , --parts 80%,1000,rest --out split

# Split a CSV table by its column named user. Each part begins with the header.
printf 'user,review\nann,"Good,\nand cheap"\nbob,Fine\n"ann",Late\ncy,Bad\n' > reviews.csv
out/fairshuffle reviews.csv --seed 42 --csv --header --group-by user --parts 50%,50% --out halves

# Shuffle several files together. This gives the same order as shuffled.csv.
split -l 40000 -d --additional-suffix .csv events.csv day-
out/fairshuffle day-*.csv --seed 42 --memory 4M --out month.csv

# It reads and writes pipes too.
seq 5 | out/fairshuffle --seed 1
```

| Option | Meaning |
|-|-|
| `-s`, `--seed N` | Any number from 0 to 2^64 - 1. It's required. |
| `-m`, `--memory SIZE` | The budget, which is 64K or more, and 256M by default. The program itself adds up to 6 MB. **A different budget may give a different order.** |
| `--csv` | Reads CSV's quotes, as described below. Without it, quotes mean nothing, as for `cut`. |
| `--header` | The first record isn't shuffled, grouped or counted in `--parts`. It begins the output and every part, even an empty one. An empty input has no header. |
| `-g`, `--group-by FIELD` | Records that share this field, counted from 1, come out together and in their old order. With `--header` it may be a column's exact name, unless that's all digits. A name that isn't in the header just once is refused. With field 1, and neither `--csv` nor `--header`, an input that begins with a byte-order mark (EF BB BF) is refused, since the mark would part the first record from its group. `tail -c +4` removes it. |
| `-t`, `--separator CHAR` | What divides fields, which is a tab by default, or a comma with `--csv`. `'\t'` stands for a tab. It can't be a newline, or with `--csv` a quote or a CR. It needs `--group-by` or `--csv`. |
| `-p`, `--parts SIZES` | Counts of records or percentages. They have to add up to the input, or end with `rest`. A group stays in the part where it begins. More than 20,000 parts, counting `rest`, are refused unless the budget is 8M or more. More than 10,000 are refused if the folder's own name has over 238 bytes. |
| `-o`, `--out PATH` | The file to write, which may be one of the inputs. With `--parts`, a folder that's new or empty. Either appears whole or not at all. |
| `-T`, `--temp-dir DIR` | Where the piles go, which is `$TMPDIR` or /tmp by default. They take about the input's size, or up to three times that if most of it is one group or record. Choose a real disk if /tmp is in memory. |

Any of these paths may lead through symbolic links. But `--out` can't itself be a link with
`--parts`, or be another user's link in a folder such as /tmp, where someone may have planted it.
Those exit with 1, so give the real path. The program may read any file, but can write only its
output and its piles. Piles can't be made in a temporary folder that has a folder named
`.fairshuffle-pile` in it.

A record that lacks the `--group-by` field is refused, since that usually means a wrong separator.

It exits with 2 for a wrong command line, and with 1 for any other failure. That includes too low a
limit on open files (`ulimit -n`). A small input needs about 20, a large one about 160, and piles
of piles a few hundred.

### A forgotten separator
With the wrong separator, field 1 is the whole record, so a user's rows would be split up. So with
`--group-by 1` and no `--separator`, the run's very first record is checked, which is the header if
there is one. If it has only one field, and that holds a comma, semicolon, tab, space or `|`, the run
exits with 1 and writes nothing. Give `--csv` or `--separator`.

Any `--separator` turns this off, even the default one. If your keys really are like `good morning`,
add `--separator '\t'`, or `--separator ,` with `--csv`, and the command gets the order that it had.

It catches nothing else. Later records aren't checked, in any input, so a first line that's blank or
is a one-word title lets the mistake through. So do a wrong `--separator`, a divider such as `:`, and
a first record that happens to have the default separator in it too.

### An empty folder as `--out`
The parts are written in a hidden folder beside it, which then takes its place. That keeps its owner,
group, mode and access lists, and the parts get the group and access of any new file made in it.

Where that can't be done, the run exits with 1 and leaves the folder alone. So it does for `.`, a
link to a folder, a mount point, another user's folder, one whose group you aren't in, and one whose
parent you can't write to. Name a new folder inside it, as in `--out split/parts`.

### Several inputs
Their records get the order that they'd get from one file, taking the inputs as they're named. So a
group may have records from several, and `--parts` counts them all.
- `-` is standard input, and may be given once. A file that's named twice is read twice, and an
  empty one adds nothing.
- Each input ends its own last record, and a quote that it leaves open is refused.
- With `--header`, each input has one, and the output gets the first. An input whose header has other
  names, or has them in another order, is refused. Quotes in CSV and line endings may differ.
- Each may begin with a byte-order mark. With `--csv` or `--header`, the output gets only one
  that comes before every record. With neither, grouping by field 1 refuses any input that has one.
- If an input is missing or can't be read, nothing is written. That message names the input. So does
  one that says `line N`, which is the line within it.
- The names come out of the budget, at about 1 KB each. A thousand fit in any budget, 3,000 in about
  4M, and tens of thousands in the default, though fewer beside thousands of parts. Very long names
  take more, and so does a very long or deep path to the output or the piles. A run whose names
  don't fit exits with 2, and suggests a budget.

### Tables
With `--csv`:
- A field that begins with `"` runs to its closing quote. Inside it, `""` stands for one quote, and
  separators and line breaks are ordinary. In any other field a quote is ordinary, as in `5" nail`.
- A record ends at the first newline outside quotes. Its bytes are never rewritten, though a last
  record gets its missing newline.
- A key is the field's value, so `"ann"` and `ann` are one group.
- A quote that's never closed is refused. So is a closing quote that's followed by anything but the
  separator, a newline, CR LF or the input's end.

With `--csv` or `--header`:
- A byte-order mark at the input's start belongs to no record. It begins the output and every part.
- A refused input writes nothing. The message for a bad quote or a missing field gives the line where
  that record begins, counting the header and quoted line breaks.
- Records get the order that plain lines with the same lengths and keys would get. So a split that
  was made after `tail -n +2` comes out the same with `--header`.

### Mistakes that give no message
Each of these exits with 0.
- **Exports that were joined by `cat`** keep their later byte-order marks as part of a key, so one
  user can be in two parts. Name the files separately.
- **A second `--group-by` replaces the first.** `-g user -g day` groups by day alone.
- **A compressed or UTF-16 input** comes out unreadable, and is ruined if it's also the `--out`.
- **Repeating `fairshuffle *.csv -s 1 -o month.csv`** doubles every record, since the pattern then
  takes in the output.
- **A table whose lines end in CR alone** is one record. With `--header`, every part gets all of it.
- **An export that was cut short in a row** is accepted, and the short row is shuffled with the rest.
- **A large group can leave a part empty,** since it stays whole in the part where it begins.
- **Shuffling a grouped output again with the same seed** hardly moves it, if it needs piles. Use
  another seed.
- **`--parts` with `--out "$PWD"`** replaces that folder, so your shell sees no parts until you enter
  it again.

Only SIGINT, SIGTERM and SIGHUP stop a run cleanly. Any other signal may leave a hidden unfinished
output, and Ctrl-\ prints stacks too.

### Speed
On four cores with the default budget, these files of 2 GB went from disk to disk, with the input in
the system's cache and the output synced. The disk alone needs over a second for that.
When the machine was busy, they took up to half as long again.

| Input | Time | Peak memory |
|-|-|-|
| 40 million events | 1.9 s | 58 MB |
| The same, grouped by 2 million users, into three parts | 2.4 s | 77 MB |
| 1 million JSON lines | 1.8 s | 58 MB |
| 40 million CSV rows, grouped by a named column, into three parts | 3.8 s | 71 MB |

The same records in 30 files take about as long, and in 3,000 files up to a fifth longer. Like a
pipe, several files are read ahead, which takes about 100 MB more of the default budget.

CSV takes two to five times as long as that if nearly every key has a quote in its value, or nearly
every unquoted field has one.

## How sure it is
Single steps are proved, but no proof follows a record from the input to the output. So **these are
only tested:** that the whole output has exactly your records, that every order is equally likely,
that a seed repeats its order, and that peak memory is within the budget. Nor is it proved that a run
never crashes or hangs.

Every proof below leaves these to the tests:
- Reading files, including joining several inputs, and copying bytes from a pile to the output.
- Passing work from one core to another.
- Copying a record that's too long to hold in memory, and finding or comparing its key.

**Proved:**
- **Shuffling in memory.** A pile or a small input comes out as exactly the lines or CSV rows that
  were loaded, each once. With `--group-by`, its records that share a key come out side by side, in
  their old order. The key is the chosen field without any line ending, or in CSV, that field's value.
- **CSV's quotes.** The fast way of finding them agrees with reading a byte at a time. Any value
  that's written in quotes is read back, and nothing in it ends its field or its record. It's only
  tested that quotes are followed from one piece of a file to the next, and that a bad quote or a
  missing field is refused at the right line. So is everything about headers: reading and comparing
  them, finding a named column, and putting one on top of each file.
- **Scattering.** The input is read in pieces, and dividing a piece into records loses no byte. Each
  whole record in it is given one pile. Each pile is offered just its own records, in their old
  order, and its counts grow by just those. It's only tested that the pile then takes them all, that
  a record which spans pieces gets to its pile, and that equal keys get the same pile. Keeping a
  group whole depends on that last one.
- **Writing a pile.** In whatever order its bytes arrive, each is handed out to be written at the
  right place, and none is left over at the end. Bytes wait only for earlier ones. This supposes that
  no byte arrives twice, which is only tested.
- **A very large group.** To save time, its later records are set aside in a file of their own. Each
  record of the pile goes to the end of that file or of one for all the rest, and never to both. The
  two files' counts add up to the pile's. It's only tested that every record is read and written,
  that the counts match the files, and that what was set aside follows its group's first record
  through a later scatter.
- **The parts.** Each part is planned to end where its size says, and the plan covers every record
  once. It's refused exactly when the sizes don't add up. A shuffled pile is passed on whole, with no
  gap or overlap, and what was set aside goes just after its group's first record. It can be cut at
  each planned end, or else at the end of the group that's in the way, and never inside a group. It's
  only tested that the sizes are read rightly, that each pile starts at the right place in the output,
  and that the files are cut at those ends. A pile that's too large to load is written uncut and
  unshuffled if it's all one group, and finding that out is only tested too.
- **No remainder favors a choice.** Apart from making seeds and keys for hashes, random numbers are
  drawn only by the `random` library's `below`, or by a faster version that always agrees with it.
  That rejects the draws that would favor a remainder, and the library proves that those it keeps are
  divided evenly. How the numbers are used is only tested: that each record or key gets a fair choice
  of pile, and that the fast hash and shuffle agree with the library's.
- **The budget's plan.** The shares for loading piles, scattering and writing add up to no more than
  the budget. A budget under 1280K may borrow up to 260K of the program's own 6 MB. That still holds
  when some is kept back for the names. A loaded pile, each core's buffers for scattering and
  the output's buffers fit in their shares. Shuffling a loaded pile allocates nothing else but one key
  for a hash. These proofs count the sizes of lists. They leave out headers, long keys, setting a
  group aside, threads, the allocator and the libraries. What to keep back for names is an estimate
  that's made as the run starts, and nothing is kept back for a few usual ones.
- **Temporary files.** Piles, long records and long headers are put in files that are made only while
  signals are being caught. That a stopped run then leaves nothing is only tested.

**Tested:**
- The output has exactly the input's records, groups are whole and in order, and each is in the
  part where it begins. Generated inputs of up to 5,000 records are compared with a plain model
  under small budgets. The built program gets 30 million plain records, and 600,000 grouped ones
  that are cut into parts on one real core and on several.
- A seed's order is the same from a file or a pipe, and on one core or several, however their steps
  fall among one another. Some orders are pinned, so that a later version can't change them
  unnoticed. Those include groups on real cores, and very long keys.
- However records are divided among inputs, they get one file's order, with or without headers, marks
  and last newlines. A refused line is given with its own input and number. The built program gets
  20,000 files under a limit of 1,000 open ones, and nearly the most names that drawn budgets allow,
  within those budgets.
- CSV rows are compared with that model too, by a plain reader's idea of their keys. On real cores,
  a table of 200,000 rows gets the order of plain lines with its lengths and keys, and Python's
  reader finds the header and whole rows in each part, with no user in two.
- The 24 orders of four records, or four unequal groups, come up equally often, in memory and in
  piles of piles.
- Peak memory is within the budget, even if a group, a record, a key, a header or an unclosed quote
  is larger than it, and for drawn budgets, numbers of cores, lists of parts and uneven inputs. The
  margin is thinnest with a budget of 512K, long quoted keys and 20,000 parts, where
  test/many_scatters.py leaves 200 to 700 KB. slow/many_scatters.sh tries larger budgets,
  slow/event_log.sh logs of 2 and 4 GB, and slow/large_table.sh a table of 2 GB. Those three are run
  by hand.
- What's read from the disk stays in proportion to the input, however many fields a record has.
- An export's rows stay with their users, or it's refused, with or without a byte-order mark and
  however its bytes arrive.
- Drawn long or deep paths, to the inputs, the output or the piles, keep within the budget or are
  refused with one that's enough.
- A forgotten separator is refused just when a plain reader says that it should be.
- A folder keeps its access, and its parts get that of any new file, for drawn groups, modes, access
  lists and umasks. Nothing is run as another user.
- Each kind of path works through a link in `--temp-dir`, `$TMPDIR` or /tmp.
- For eight kinds of run, every limit on open files from 6 up gives the usual output, or else exit 1
  with nothing left behind.
- A kill, a power cut or a failing disk leaves the old output or the whole new one.
- SIGINT, SIGTERM and SIGHUP end a run with one line at most, and leave no temporary files. If the
  output is a stream, that takes under a second, wherever it has stalled. An unfinished folder is
  removed even if that takes ten seconds.

**Checked at run time,** where a failure ends the run:
- A loaded pile is whole records, as many as were put in it.
- A group that's set aside has just one record left in its pile, and no pile has two set aside.
- The memory for loading a pile is within its share when it's reused, and the parts' ends are in order.
- The parts' folder has the access of the empty one that it replaces, or else the run is refused.
- The indexes and sums that the compiler couldn't prove safe.
