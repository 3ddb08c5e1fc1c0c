# Reviews

## 2027-01-07, at 9d7f14d
Two bugs were found. Neither loses or changes a record.

### Bugs
**1. A readable input is refused if it's reached through a link inside the temporary folder.**

```sh
mkdir store job && seq 3 > store/day-1.txt && cd job && ln -s ../store data
fairshuffle data/day-1.txt --seed 1          # works
fairshuffle data/day-1.txt --seed 1 -T .     # fails
```

- *Right answer:* the same three lines both times. `-T` only says where the piles go, and README.md
  advises pointing it at a real disk. A project that links to its data is ordinary.
- *What it did:* exit 1, with `"data/day-1.txt": access is denied`, after a `Limits:` message that
  tells the user to edit package.stet.
- It does the same with `$TMPDIR` in place of `-T`, and with no option at all for a link in /tmp that
  leads out of /tmp. An `--out` behind such a link is refused too. So is a `-T` or `$TMPDIR` behind a
  link in /tmp, once piles are needed. Neither README.md nor NOTES.md gives any such limit.

**2. Up to 64 inputs with very long paths go over the memory budget.** Few users would meet this.

```sh
d=$(printf '%0200d/' {1..19}); mkdir -p $d; ln -s . here
for i in {1..64}; do seq 10000 > $d$i; done
fairshuffle here/$d* --seed 1 --memory 64K --out out
```

- *Right answer:* a peak of at most 6,208 KB, or a refusal, by rule 5 of NOTES.md. With a 65th name
  the run is refused.
- *What it did:* exit 0, with a peak (VmHWM) of 10,260 KB, or 6,560 KB without `here/`. Through a link,
  paths of 2,000 bytes went over a budget of 512K too, and those of 1,000 didn't.

### For the owner to decide
These follow README.md or NOTES.md, or come close, but could hurt a user.
1. **Joined exports can put one user in two parts, with no warning.** Let a.csv be a byte-order mark
   and `ann,1`, `bob,2`, and b.csv a mark and `ann,3`, `cy,4`. Then
   `cat a.csv b.csv | fairshuffle -s 1 --csv -g 1 -p 50%,50% -o split` exits with 0 and has ann in both
   parts, since the second mark is part of her key. Naming the two files avoids it.
2. **A table whose lines end in CR alone is taken for one header.** With `--csv --header -p 50%,50%`,
   `u,v\r1,2\r3,4\r5,6\r7,8\r` exits with 0, and both parts hold the whole table, unshuffled.
3. **A large group can leave a part empty, with no warning.** Take 30 records in one group and 70 by
   themselves, as from `yes big | head -30; seq 70`. With `-g 1 -p 80%,10%,10%`, seed 16 gives parts
   of 94, 0 and 6. Five seeds of the first 40 give an empty part.
4. **An export that was cut short in a row is accepted.** With `--csv --header`, `u,v,w\n1,2,3\n4,5`
   gives a row `4,5` among the others, where it's hard to find again.
5. **A few thousand inputs are refused under small budgets,** though the ticket says that they should
   work. 3,000 are refused at `-m 1M`, and the budget that's suggested may give another order. Near
   the limit, fewer names can fail where more pass: at 12M, with `--out` behind a link, 2,600 long
   names were refused and 2,875 accepted. So a saved command may be refused somewhere else.
6. **Some empty folders don't work as the `--out` of `--parts`.** `.` is refused as invalid, and a link
   to an empty folder with "it already exists". `--out "$PWD"` works but replaces the folder, so `ls`
   in that shell shows nothing.

### Tried without finding a fault
- 2,000 drawn cases against an independent check of records, groups, parts, one file's order and a
  refused line's file and number. They had 2 to 100 inputs with standard input among them, marks,
  headers, odd quotes, CR LF, missing newlines, fields of up to 300 KB, and budgets from 64K to 256M.
- 4.7 GB in 18 files and in one, under 256M and 12G; a record and a key of 4.6 GB; 200 million blank
  lines; headers of 100 MB; CSV quoted inside CSV; and 100,000 inputs. Each took 31 s at most.
- Peak memory with nearly the most names that budgets from 64K to 32M allow, with and without links.
- Inputs cut short, replaced, removed or grown during a run; `--out` as an input, also through a link;
  odd file names; a partly read standard input; named pipes, a terminal, and pipes that pause for two
  minutes; the program piped into itself; and two runs with one `--out`.
- 300 runs stopped by a signal at a random moment, a new run after SIGKILL, and how often the 24 orders
  of four groups come up over 4,800 seeds.

A file that its user may not read wasn't tried, since the review ran as root.
