# fairshuffle

Shuffles the lines of a file that may be far larger than memory. It scatters them at random among
temporary piles, shuffles each pile in memory and joins them. A pile that's too large is scattered
again. The same seed and settings always give the same order.

## Using it
Build it with `stet release -o out/fairshuffle`. Then:

```sh
seq 1000000 | awk '{ print "user" int($1 / 4) "," $1 }' > events.csv

# Shuffle it in 4 MB of memory.
out/fairshuffle events.csv --seed 42 --memory 4M --out shuffled.csv

# Keep each user's events together and in order, and write split/part-1 to split/part-3.
out/fairshuffle events.csv --seed 42 --group-by 1 --separator , --parts 80%,1000,rest --out split

# It reads and writes pipes too.
seq 5 | out/fairshuffle --seed 1
```

| Option | Meaning |
|-|-|
| `-s`, `--seed N` | Any number from 0 to 2^64 - 1. It's required. |
| `-m`, `--memory SIZE` | The budget, which is 64K or more, and 256M by default. The program itself adds up to 6 MB. Over 20,000 parts need a budget of 8M or more to stay within that. **A different budget may give a different order.** |
| `-g`, `--group-by FIELD` | Records that share this field, counted from 1, come out together and in their old order. |
| `-t`, `--separator CHAR` | What divides fields, which is a tab by default. Quotes mean nothing, as for `cut`. |
| `-p`, `--parts SIZES` | Counts of records or percentages. They have to add up to the input, or end with `rest`. A group stays in the part where it begins. |
| `-o`, `--out PATH` | The file to write, which may be the input. With `--parts`, a folder that's new or empty. Either appears whole or not at all. |
| `-T`, `--temp-dir DIR` | Where the piles go, which is `$TMPDIR` or /tmp by default. They take about the input's size, or up to three times that if most of it is one group or record. Choose a real disk if /tmp is in memory. |

It exits with 2 for a wrong command line, and with 1 for any other failure.

On four cores with the default budget, these files of 2 GB went from disk to disk, with the input in
the system's cache and the output synced. The disk alone needs over a second for that.
When the machine was busy, they took up to half as long again.

| Input | Time | Peak memory |
|-|-|-|
| 40 million events | 1.9 s | 58 MB |
| The same, grouped by 2 million users, into three parts | 2.4 s | 77 MB |
| 1 million JSON lines | 1.8 s | 58 MB |

## How sure it is
**Proved:**
- Given the sizes and the number of records, each part is planned to end where its size says, the
  plan covers every record once, and it's refused exactly when the sizes don't add up. Reading the
  sizes, and cutting the output by that plan, are only tested.
- The shares that the budget is divided into add up to no more than it, except that a budget under
  1M may borrow 256K of the program's 6 MB. Shuffling a batch grows its space no further than a
  bound that comes from its size. That bound is within the first loader's share for any batch that
  isn't to be scattered again, and within another loader's share whenever that one is chosen. The
  loops that index, shuffle and gather a batch's records allocate nothing. That a scatter keeps to
  its share, what long keys, the output's buffers, the threads and the libraries take, and so the
  peak resident memory, are only measured.

Random choices are made by the `random` library's `below`. It rejects the draws that would favor a
remainder, and the library proves that the rest are split evenly. Most keys get their piles from a
vector version of the hash and of that choice, which leaves any draw that might be rejected to the
library. That it agrees with the library is only tested, and so is that shuffling in memory gives
the same order as the library's `shuffle`.

**Tested:**
- The output has exactly the input's records, and groups are whole and in order. Generated inputs
  are compared with a plain model under tiny budgets, and 30 million records go through the built
  program.
- A seed's order is the same from a file or a pipe, and on one core or several, however their steps
  fall among one another. Some orders are pinned, so that a later version can't change them
  unnoticed.
- The 24 orders of four records, or four unequal groups, come up equally often, in memory and in
  piles of piles.
- Peak memory is within the budget, even if a group, a record or a key is larger than it, and for
  drawn budgets, numbers of cores and uneven inputs. slow/event_log.sh checks it on logs of 2 and
  4 GB, and slow/many_scatters.py on piles that are scattered again and again. Both are run by hand.
- A kill, a power cut or a failing disk leaves the old output or the whole new one, and SIGTERM
  leaves no temporary files.

**Checked at run time:** the indexes and sums that the compiler couldn't prove safe, and that
each pile that's loaded has the number of records that were put in it.
