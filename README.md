# fairshuffle

Test data often arrives sorted, which hides bugs and biases experiments. fairshuffle shuffles the
lines of a file, or the rows of a CSV table, even if the file is far larger than memory. It can
split the result into parts, such as a training set and a test set, and keep each user's records in
one part. The same seed and settings always give the same order.

It scatters the records at random among temporary files, called *piles*. Then it shuffles each pile
in memory and joins them.

## Shuffle a file and split it
Build the program, and make a small table of events:

```sh
stet release -o out/fairshuffle
printf '%s\n' user,event ann,open bob,open ann,search cy,open dee,open \
  bob,buy ann,buy eve,open cy,search dee,buy > events.csv
```

Now split it into parts of 70% and 30%, with each user kept in one:

```sh
out/fairshuffle events.csv --seed 42 --csv --header --group-by user --parts 70%,30% --out split
head split/*
```

```text
==> split/part-1 <==
user,event
ann,open
ann,search
ann,buy
bob,open
bob,buy
cy,open
cy,search

==> split/part-2 <==
user,event
eve,open
dee,open
dee,buy
```

The records that share a user are a *group*, and the user is their *key*. The groups are shuffled,
but each keeps its own records together and in their old order. A group stays in the part where it
begins, so a part may be larger than you asked, and the next one smaller.

To just shuffle some lines, run `out/fairshuffle FILE --seed 42`, which prints them. With no file,
it reads standard input.

## Options
| Option | Meaning |
|-|-|
| `-s`, `--seed N` | This chooses the order, and is required. It's any number from 0 to 2^64 - 1. |
| `-m`, `--memory SIZE` | The memory budget is 64K or more, and 256M by default. The program itself adds up to 6 MB. **A different budget may give a different order.** |
| `--csv` | This reads CSV's quotes. Without it, a record is a line and quotes mean nothing, as for `cut`. |
| `--header` | The first record isn't shuffled, grouped or counted. It begins the output and every part, even an empty one. An empty input has no header. |
| `-g`, `--group-by FIELD` | Records that share this field, counted from 1, are a group. With `--header` it may be a column's exact name, unless that's all digits. The run is refused if a record lacks the field, or the name isn't in the header just once. |
| `-t`, `--separator CHAR` | This divides fields, and needs `--group-by` or `--csv`. It's a tab by default, or a comma with `--csv`. `'\t'` stands for a tab. It can't be a newline, or with `--csv` a quote or a CR. |
| `-p`, `--parts SIZES` | Each size is a count or a percentage of the records, as in `80%,1000,rest`. They have to add up to the input, or end with `rest`. |
| `-o`, `--out PATH` | This is the file to write, which may be an input. With `--parts`, it's a folder that's new or empty. Either appears whole or not at all. |
| `-T`, `--temp-dir DIR` | The piles go here, or else in `$TMPDIR` or /tmp. They take about the input's size, or up to three times that if most of it is one group or record. Choose a real disk if /tmp is in memory. |

It exits with 2 for a wrong command line, and with 1 for any other failure.

## What's proved and what's tested
Single steps are proved, but no proof follows a record from the input to the output. So **these are
only tested:**
- The whole output has exactly your records, and each group is whole and in one part.
- Every order is equally likely, and a seed repeats its order from files or pipes, on any cores.
- Peak memory is within the budget.
- Headers, several inputs and refusals work as this page says, and a folder keeps its access.
- A kill, a power cut or a failing disk leaves the old output or the whole new one. A run that's
  stopped, or has too few open files, leaves nothing behind.

The tests compare generated inputs with a plain model, and run the built program on real files,
pipes and signals. Nothing is run as another user. The scripts in slow/ try files of up to 4 GB, and
are run by hand.

**These steps are proved:**
- **Shuffling in memory** gives each record that was loaded once, with each group side by side and
  in its old order.
- **CSV's quotes** are found just as reading a byte at a time would find them, and a quoted value is
  read back unchanged. Following them from one piece of a file to the next is only tested.
- **Scattering** offers each whole record in a piece of the input to just one pile, in the old
  order. A pile's buffer hands out each byte to be written at the right place, if none arrives
  twice. It's only tested that the records all arrive, once each, and that equal keys get the same
  pile.
- **Setting a very large group aside** sends each record that's read to just one of two files.
- **The parts** are planned to end where their sizes say, and are refused exactly when those don't
  add up. A shuffled pile is passed on whole, and can't be cut inside a group. Reading the sizes and
  cutting the files are only tested.
- **No remainder favors a random choice,** since the draws that would are rejected. It's only tested
  that the choices are then used fairly.
- **The budget's plan** fits in the budget, though one under 1280K may borrow 260K of the program's
  6 MB. The main buffers fit in their shares. This leaves out headers, long keys, groups that are
  set aside, threads, the allocator and the libraries, and what names take is an estimate.
- **Temporary files** are made only while signals are being caught.

The proofs don't cover reading and copying files, passing work between cores, or a record that's too
long to hold in memory. Nor do they show that a run never crashes or hangs. What the compiler
couldn't prove safe, such as some indexes, is checked as the program runs, and a failure ends the
run.

## Mistakes that give no message
Each of these exits with 0.
- **A wrong separator with `--group-by 1`** makes each whole record a key, so one user can be in two
  parts. Only some cases are caught, as [A forgotten separator](#a-forgotten-separator) explains.
- **Exports that were joined by `cat`** keep their later byte-order marks as part of a key, so one
  user can be in two parts. Name the files separately.
- **A second `--group-by` replaces the first.** `-g user -g day` groups by day alone.
- **A compressed or UTF-16 input** comes out unreadable, and is ruined if it's also the `--out`.
- **Repeating `fairshuffle *.csv -s 1 -o month.csv`** doubles every record, since the pattern then
  takes in the output.
- **A table whose lines end in CR alone** is one record. With `--header`, every part gets all of it.
- **An export that was cut short in a row** is accepted, and the short row is shuffled with the
  rest.
- **A large group can leave a part empty,** since it stays whole in the part where it begins.
- **Shuffling a grouped output again with the same seed** hardly moves it, if it needs piles. Use
  another seed.
- **`--parts` with `--out "$PWD"`** replaces that folder, so your shell sees no parts until you
  enter it again.

## Details
A last record that lacks its newline is given one, and no other byte is changed.

### CSV tables
A field that begins with `"` runs to its closing quote. Inside it, `""` stands for one quote, and
separators and line breaks are ordinary. In any other field a quote is ordinary, as in `5" nail`. A
key is the field's value, so `"ann"` and `ann` are one group, but a row's bytes are never rewritten.

A quote that's never closed is refused. So is a closing quote that's followed by anything but the
separator, a line ending or the input's end. The message gives the line where that record begins,
counting the header and quoted line breaks, and nothing is written.

### Several inputs
Their records get the order that they'd get from one file, taking the inputs as they're named. `-`
is standard input, and may be given once. A file that's named twice is read twice. Each input ends
its own last record, and a quote that it leaves open is refused. A refusal names the input, and
counts lines within it.

With `--header`, each input has one, and the output gets the first. An input whose header has other
names, or another order, is refused. Quotes in CSV and line endings may differ.

### Byte-order marks
With `--csv` or `--header`, a mark (EF BB BF) at an input's start belongs to no record. One that
comes before every header and record begins the output and every part. With neither option, grouping
by field 1 refuses an input that has a mark, which would part its first record from its group.
`tail -c +4` removes it.

### A forgotten separator
With `--group-by 1` and no `--separator`, the run's very first record is checked, which is the
header if there is one. If it has only one field, and that holds a comma, semicolon, tab, space or
`|`, the run is refused. Give `--csv` or `--separator`. If your keys really are like `good morning`,
name the default separator, as in `--separator '\t'`, which doesn't change the order.

Nothing else is checked. A first line that's blank, is a one-word title or has the default separator
too lets the mistake through. So do a wrong `--separator`, and a divider such as `:`.

### Speed
On four cores with the default budget, 2 GB of lines took about 2 seconds, and 2 GB of grouped CSV
about 4, in under 80 MB. The input was in the system's cache, and the output was synced to disk. A
pipe or several files are read ahead, which takes about 100 MB more. CSV is two to five times slower
if nearly every key, or nearly every unquoted field, has a quote in its value.

## Limits
- **Parts.** More than 20,000, counting `rest`, need a budget of 8M or more. More than 10,000 need a
  folder whose own name has 238 bytes or fewer.
- **Names.** The inputs' names come out of the budget, at about 1 KB each. A thousand fit in any
  budget, 3,000 in about 4M, and tens of thousands in the default, though fewer beside thousands of
  parts. Very long or deep paths take more, including those of the output and the piles. A run whose
  names don't fit exits with 2, and suggests a budget.
- **Open files.** A small input needs about 20, a large one about 160, and piles of piles a few
  hundred. If `ulimit -n` is too low, the run exits with 1 and says so.
- **An empty folder as `--out`** is replaced by one with the same owner, group, mode and access
  lists, and the parts get the access of any new file there. That can't be done for `.`, a link, a
  mount point, another user's folder, one whose group you aren't in, or one whose parent you can't
  write to. Those are refused, so name a new folder inside, as in `--out split/parts`.
- **Links.** Any path may lead through symbolic links. But `--out` can't itself be a link with
  `--parts`, or be another user's link in a folder such as /tmp. The program may read any file, but
  can write only its output and its piles.
- **A folder named `.fairshuffle-pile`** in the temporary folder keeps piles from being made there,
  so a run that needs them fails. Remove it, or choose another `--temp-dir`.
- **Signals.** Only SIGINT, SIGTERM and SIGHUP stop a run cleanly. Any other signal may leave a
  hidden unfinished output, and Ctrl-\ prints stacks too.
