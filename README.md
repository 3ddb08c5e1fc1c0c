# fairshuffle

Shuffles the lines of one file or many, or the rows of CSV tables, that may be far larger than
memory. It scatters them at random among temporary piles, shuffles each pile in memory and joins
them. A pile that's too large is scattered again. The same seed and settings always give the same
order.

## Using it
Build it with `stet release -o out/fairshuffle`. Then:

```sh
seq 1000000 | awk '{ print "user" int($1 / 4) "," $1 }' > events.csv

# Shuffle it in 4 MB of memory.
out/fairshuffle events.csv --seed 42 --memory 4M --out shuffled.csv

# Keep each user's events together and in order, and write split/part-1 to split/part-3.
out/fairshuffle events.csv --seed 42 --group-by 1 --separator , --parts 80%,1000,rest --out split

# Split a CSV table by its column named user. Each part begins with the header.
printf 'user,review\nann,"Good,\nand cheap"\nbob,Fine\n"ann",Late\ncy,Bad\n' > reviews.csv
out/fairshuffle reviews.csv --seed 42 --csv --header --group-by user --parts 50%,50% --out halves

# Shuffle several files together. This gives the same order as shuffled.csv.
split -l 40000 -d --additional-suffix .csv events.csv day-
out/fairshuffle day-*.csv --seed 42 --memory 4M --out month.csv

# It reads and writes pipes too.
seq 5 | out/fairshuffle --seed 1
```

| Option | Meaning |
|-|-|
| `-s`, `--seed N` | Any number from 0 to 2^64 - 1. It's required. |
| `-m`, `--memory SIZE` | The budget, which is 64K or more, and 256M by default. The program itself adds up to 6 MB. **A different budget may give a different order.** |
| `--csv` | Reads CSV's quotes, as described below. Without it, quotes mean nothing, as for `cut`. |
| `--header` | The first record isn't shuffled, grouped or counted in `--parts`. It begins the output and every part, even an empty one. An empty input has no header. |
| `-g`, `--group-by FIELD` | Records that share this field, counted from 1, come out together and in their old order. With `--header` it may be a column's exact name, unless that's all digits. A name that isn't in the header just once is refused. With field 1, and neither `--csv` nor `--header`, an input that begins with a byte-order mark (EF BB BF) is refused, since the mark would part the first record from its group. `tail -c +4` removes it. |
| `-t`, `--separator CHAR` | What divides fields, which is a tab by default, or a comma with `--csv`. `'\t'` stands for a tab. It can't be a newline, or with `--csv` a quote or a CR. It needs `--group-by` or `--csv`. |
| `-p`, `--parts SIZES` | Counts of records or percentages. They have to add up to the input, or end with `rest`. A group stays in the part where it begins. More than 20,000 parts, counting `rest`, are refused unless the budget is 8M or more. More than 10,000 are refused if the folder's own name has over 238 bytes. |
| `-o`, `--out PATH` | The file to write, which may be one of the inputs. With `--parts`, a folder that's new or empty. Either appears whole or not at all. |
| `-T`, `--temp-dir DIR` | Where the piles go, which is `$TMPDIR` or /tmp by default. They take about the input's size, or up to three times that if most of it is one group or record. Choose a real disk if /tmp is in memory. |

It exits with 2 for a wrong command line, and with 1 for any other failure.

### Several inputs
Their records get the order that they'd get from one file, taking the inputs as they're named. So a
group may have records from several, and `--parts` counts them all.
- `-` is standard input, and may be given once. A file that's named twice is read twice, and an
  empty one adds nothing.
- Each input ends its own last record, and a quote that it leaves open is refused.
- With `--header`, each input has one, and the output gets the first. An input whose header has other
  names, or has them in another order, is refused. Quotes in CSV and line endings may differ.
- Each may begin with a byte-order mark. With `--csv` or `--header`, the output gets only one
  that comes before every record. With neither, grouping by field 1 refuses any input that has one.
- If an input is missing or can't be read, nothing is written. That message names the input. So does
  one that says `line N`, which is the line within it.
- The names come out of the budget, at 1 to 2 KB each, or 3 KB and more through a symbolic link.
  Some hundreds fit in any budget, 3,000 in about 8M, and tens of thousands in the default, though
  fewer beside thousands of parts. A run whose names don't fit exits with 2, and suggests a budget.

### Tables
With `--csv`:
- A field that begins with `"` runs to its closing quote. Inside it, `""` stands for one quote, and
  separators and line breaks are ordinary. In any other field a quote is ordinary, as in `5" nail`.
- A record ends at the first newline outside quotes. Its bytes are never rewritten, though a last
  record gets its missing newline.
- A key is the field's value, so `"ann"` and `ann` are one group.
- A quote that's never closed is refused. So is a closing quote that's followed by anything but the
  separator, a newline, CR LF or the input's end.

With `--csv` or `--header`:
- A byte-order mark at the input's start belongs to no record. It begins the output and every part.
- A refused input writes nothing. The message for a bad quote or a missing field gives the line where
  that record begins, counting the header and quoted line breaks.
- Records get the order that plain lines with the same lengths and keys would get. So a split that
  was made after `tail -n +2` comes out the same with `--header`.

### Speed
On four cores with the default budget, these files of 2 GB went from disk to disk, with the input in
the system's cache and the output synced. The disk alone needs over a second for that.
When the machine was busy, they took up to half as long again.

| Input | Time | Peak memory |
|-|-|-|
| 40 million events | 1.9 s | 58 MB |
| The same, grouped by 2 million users, into three parts | 2.4 s | 77 MB |
| 1 million JSON lines | 1.8 s | 58 MB |
| 40 million CSV rows, grouped by a named column, into three parts | 3.8 s | 71 MB |

The same records in 30 files take about as long, and in 3,000 files up to a fifth longer. Like a
pipe, several files are read ahead, which takes about 100 MB more of the default budget.

CSV takes two to five times as long as that if nearly every key has a quote in its value, or nearly
every unquoted field has one.

## How sure it is
The steps that move records in memory are proved one by one. No proof follows a record from the
input to the output: reading files back, and the hand-overs between cores, are only tested.

**Proved,** for calls that return:
- **A batch,** which is a pile or a small input in memory. What's gathered from it reads back as
  exactly the lines or CSV rows that are in its memory, each once. With `--group-by`, the records
  that share a key are side by side and in their old order, whatever their hashes. The key is the
  field that splitting the line would give, or in CSV, the value of the field between separators
  that are outside quotes. Reading the bytes in is only tested, and so is all handling of a key in a
  record that's too long to hold.
- **CSV's quotes.** Finding them 64 bytes at a time agrees with reading a byte at a time. Any value
  that's written in quotes is read back, and nothing in it ends its field or its record. It's only
  tested that a bad quote or a missing field is refused at the right line, that each chunk is told
  whether it begins inside quotes, and that the header and its names are read rightly. So is that
  each file begins with the header.
- **A chunk of a scatter.** It's divided into the end of one record, whole records, and the start of
  another, with no byte lost. Each whole record is given one pile, and each pile's run has just its
  own records, in their old order. The pile's totals grow by just that run, and all of the run is
  offered to that pile, at the offset that it was given. It's only tested that the pile's buffer
  then gets all of it, that cores take their offsets in turn, that a record which spans chunks gets
  to its pile, and that equal keys get the same pile.
- **A pile's buffer.** If no byte is given twice, then in whatever order the pieces come, it asks
  for the right bytes to be written at the right place, and its last flush has all the rest. A piece
  waits only for earlier bytes. That no byte is given twice, and that waiting cores are woken, are
  only tested.
- **Setting a busy group aside.** Each record goes to the end of exactly one of two files. The
  group's later records go to one, and all others to the other. The counts of bytes and records
  that are kept for the two add up to the pile's. It's only tested that those counts match the
  files, that every record is read and the last are flushed, that a record too long to hold is
  copied, and that an aside follows its first record through a later scatter.
- **The parts.** Given the sizes and the number of records, each part is planned to end where its
  size says, the plan covers every record once, and it's refused exactly when the sizes don't add
  up. A batch is sent whole, in parcels with no gap or overlap, and an aside goes just after its
  first record. A part can end at each planned end, or else at the end of the group that's in the
  way, and never inside a group. Reading the sizes, the bytes that are copied straight from a file,
  where each pile starts in the output, and the writer's side are only tested.
- **Rejection.** Apart from seeds and salts, random numbers are drawn only by the `random` library's
  `below`, which rejects the draws that would favor a remainder, or by a vector version for keys
  that agrees with it on every hash. The library proves that the other draws are split evenly.
  **That every order is equally likely isn't proved,** since no claim says how the draws are used.
  It's only tested that each record or key gets a fair choice of pile, that the vector hash agrees
  with the library's, and that shuffling in memory gives the order of the library's `shuffle`.
- **The budget.** The plan's shares add up to no more than it, counting the loaders' spaces, each
  core's scatter, the piles' buffers and the output's buffers. Only a budget under 1280K borrows
  from the program's 6 MB, and by at most 260K. That still holds beside what a plan gives up for the
  inputs' names, though what those take is only measured. A batch grows its loader's space no
  further than that loader's share. The buffers that `new_buffers` makes for a core's scatter fit in
  its share, and the output has the number and size of buffers that were planned. Indexing,
  shuffling, choosing and gathering a batch allocate nothing, apart from growing that space and
  drawing one salt. These count the sizes of lists. What sifting a busy group, long keys, a header,
  the threads, the allocator and the libraries take, and so the peak resident memory, are only
  measured.
- **Temporary files.** Each pile, stored record or stored header is made inside the code that catches signals. That
  a stopped run then leaves nothing is only tested.

**Tested:**
- The output has exactly the input's records, groups are whole and in order, and each is in the
  part where it begins. Generated inputs of up to 5,000 records are compared with a plain model
  under small budgets. The built program gets 30 million plain records, and 600,000 grouped ones
  that are cut into parts on one real core and on several.
- A seed's order is the same from a file or a pipe, and on one core or several, however their steps
  fall among one another. Some orders are pinned, so that a later version can't change them
  unnoticed. Those include groups on real cores, and very long keys.
- However records are divided among inputs, they get one file's order, with or without headers, marks
  and last newlines. A refused line is given with its own input and number. The built program gets
  20,000 files under a limit of 1,000 open ones, and nearly the most names that drawn budgets allow,
  within those budgets. Nothing about joining inputs or comparing their headers is proved.
- CSV rows are compared with that model too, by a plain reader's idea of their keys. On real cores,
  a table of 200,000 rows gets the order of plain lines with its lengths and keys, and Python's
  reader finds the header and whole rows in each part, with no user in two.
- The 24 orders of four records, or four unequal groups, come up equally often, in memory and in
  piles of piles.
- Peak memory is within the budget, even if a group, a record, a key, a header or an unclosed quote
  is larger than it, and for drawn budgets, numbers of cores, lists of parts and uneven inputs. The
  margin is thinnest with a budget of 512K, long quoted keys and 20,000 parts, where
  test/many_scatters.py leaves about 700 KB. slow/many_scatters.sh tries larger budgets,
  slow/event_log.sh logs of 2 and 4 GB, and slow/large_table.sh a table of 2 GB. Those three are run
  by hand.
- What's read from the disk stays in proportion to the input, however many fields a record has.
- An export's rows stay with their users, or it's refused, with or without a byte-order mark and
  however its bytes arrive.
- A kill, a power cut or a failing disk leaves the old output or the whole new one.
- SIGINT, SIGTERM and SIGHUP end a run with one line at most, and leave no temporary files. If the
  output is a stream, that takes under a second, wherever it has stalled. An unfinished folder is
  removed even if that takes ten seconds.

**Checked at run time,** where a failure ends the run:
- Each batch is whole records, as many as were put in its pile.
- A group that's set aside has just one record left in its pile, and no pile is sifted twice.
- A loader's space comes back within its share, and the parts' ends are in order.
- The indexes and sums that the compiler couldn't prove safe.
