# Reviews

## 2027-01-07, at 9d7f14d
Two bugs were found. Neither loses or changes a record.

### Bugs
**1. A readable input is refused if it's reached through a link inside the temporary folder.**

```sh
mkdir store job && seq 3 > store/day-1.txt && cd job && ln -s ../store data
fairshuffle data/day-1.txt --seed 1          # works
fairshuffle data/day-1.txt --seed 1 -T .     # fails
```

- *Right answer:* the same three lines both times. `-T` only says where the piles go, and README.md
  advises pointing it at a real disk. A project that links to its data is ordinary.
- *What it did:* exit 1, with `"data/day-1.txt": access is denied`, after a `Limits:` message that
  tells the user to edit package.stet.
- It does the same with `$TMPDIR` in place of `-T`, and with no option at all for a link in /tmp that
  leads out of /tmp. An `--out` behind such a link is refused too. So is a `-T` or `$TMPDIR` behind a
  link in /tmp, once piles are needed. Neither README.md nor NOTES.md gives any such limit.

**2. Up to 64 inputs with very long paths go over the memory budget.** Few users would meet this.

```sh
d=$(printf '%0200d/' {1..19}); mkdir -p $d; ln -s . here
for i in {1..64}; do seq 10000 > $d$i; done
fairshuffle here/$d* --seed 1 --memory 64K --out out
```

- *Right answer:* a peak of at most 6,208 KB, or a refusal, by rule 5 of NOTES.md. With a 65th name
  the run is refused.
- *What it did:* exit 0, with a peak (VmHWM) of 10,260 KB, or 6,560 KB without `here/`. Through a link,
  paths of 2,000 bytes went over a budget of 512K too, and those of 1,000 didn't.

### For the owner to decide
These follow README.md or NOTES.md, or come close, but could hurt a user.
1. **Joined exports can put one user in two parts, with no warning.** Let a.csv be a byte-order mark
   and `ann,1`, `bob,2`, and b.csv a mark and `ann,3`, `cy,4`. Then
   `cat a.csv b.csv | fairshuffle -s 1 --csv -g 1 -p 50%,50% -o split` exits with 0 and has ann in both
   parts, since the second mark is part of her key. Naming the two files avoids it.
2. **A table whose lines end in CR alone is taken for one header.** With `--csv --header -p 50%,50%`,
   `u,v\r1,2\r3,4\r5,6\r7,8\r` exits with 0, and both parts hold the whole table, unshuffled.
3. **A large group can leave a part empty, with no warning.** Take 30 records in one group and 70 by
   themselves, as from `yes big | head -30; seq 70`. With `-g 1 -p 80%,10%,10%`, seed 16 gives parts
   of 94, 0 and 6. Five seeds of the first 40 give an empty part.
4. **An export that was cut short in a row is accepted.** With `--csv --header`, `u,v,w\n1,2,3\n4,5`
   gives a row `4,5` among the others, where it's hard to find again.
5. **A few thousand inputs are refused under small budgets,** though the ticket says that they should
   work. 3,000 are refused at `-m 1M`, and the budget that's suggested may give another order. Near
   the limit, fewer names can fail where more pass: at 12M, with `--out` behind a link, 2,600 long
   names were refused and 2,875 accepted. So a saved command may be refused somewhere else.
6. **Some empty folders don't work as the `--out` of `--parts`.** `.` is refused as invalid, and a link
   to an empty folder with "it already exists". `--out "$PWD"` works but replaces the folder, so `ls`
   in that shell shows nothing.

### Tried without finding a fault
- 2,000 drawn cases against an independent check of records, groups, parts, one file's order and a
  refused line's file and number. They had 2 to 100 inputs with standard input among them, marks,
  headers, odd quotes, CR LF, missing newlines, fields of up to 300 KB, and budgets from 64K to 256M.
- 4.7 GB in 18 files and in one, under 256M and 12G; a record and a key of 4.6 GB; 200 million blank
  lines; headers of 100 MB; CSV quoted inside CSV; and 100,000 inputs. Each took 31 s at most.
- Peak memory with nearly the most names that budgets from 64K to 32M allow, with and without links.
- Inputs cut short, replaced, removed or grown during a run; `--out` as an input, also through a link;
  odd file names; a partly read standard input; named pipes, a terminal, and pipes that pause for two
  minutes; the program piped into itself; and two runs with one `--out`.
- 300 runs stopped by a signal at a random moment, a new run after SIGKILL, and how often the 24 orders
  of four groups come up over 4,800 seeds.

A file that its user may not read wasn't tried, since the review ran as root.

## 2027-01-07, at b139bf1
A second review of the same code, so the findings above still stand. It found one more bug, which
doesn't lose or change a record.

### Bugs
**1. With `--parts`, an empty `--out` folder loses its group and its access list.** So the wrong
people can read the parts, and the right ones can't.

```sh
umask 022; mkdir split; chgrp staff split; chmod 2770 split    # any group but your own
seq 10 | fairshuffle --seed 1 --parts 80%,20% --out split
stat -c '%A %G %n' split split/*
```

- *Right answer:* `split` is still `drwxrws--- staff`, or else the run is refused. README.md allows an
  empty folder, and making one first is how a user says who may see a split. An `--out` file does
  keep its owner, group, mode and access list.
- *What it did:* exit 0, with no message. `split` became `drwxr-x---` in the user's own group, with
  parts that are `-rw-r--r--`. By those modes, `staff` is shut out, and anyone in the user's own group
  can read the parts. With `umask 002` they can change them too.
- A folder whose access list (ACL) let in one other user, and not its group, came out with no list
  and open to its group. Modes 777 and 555 both became 755. `--out split/new` leaves `split` as it was.

### For the owner to decide
These follow README.md or NOTES.md, or come close. The first five exit with 0 and give no warning.
1. **A wrong separator with `--group-by 1` puts one user in two parts.** NOTES.md relies on a missing
   field to catch that slip, but field 1 is never missing. Give the lines `ann,1`, `bob,2`, `ann,3`
   and `cy,4` to `-s 1 -g 1 -p 50%,50% -o split`, forgetting `--csv`, and ann is in both parts. A table
   with semicolons does the same under `--csv --header -g 1`.
2. **A second `--group-by` replaces the first.** `-g user -g day` groups by day alone, so a user's
   rows are split between parts.
3. **A compressed or UTF-16 input comes out unreadable,** and is ruined if it's also the `--out`. After
   `seq 100000 | gzip > n.gz; fairshuffle n.gz -s 1 -o n.gz`, gzip no longer reads it. A UTF-16 file of
   three lines came out with a blank line added, and half a character at its end.
4. **Repeating `fairshuffle *.csv -s 1 -o month.csv` doubles every record,** since the pattern then
   takes in the output. 200 records became 400.
5. **Shuffling a grouped output again with the same seed hardly moves it, if it needs piles.** Pass
   `seq 1000000` through `-s 1 -g 1 -m 8M`, and that output through it again. The two last fifths share
   99% of their records. At 256M they share 20%, as chance would have it. Either order by itself is fair.
6. **An empty folder that another user owns is refused as the `--out` of `--parts`,** with "it already
   exists", even if anyone may write to it.
7. **Ctrl-\ (SIGQUIT) looks like a crash.** It prints the tasks' stacks and leaves a hidden unfinished
   output, as SIGUSR1, SIGALRM and SIGXCPU leave one too. Rule 8 of NOTES.md says that a stopped run
   does neither, though the other rules name only three signals.

### Tried without finding a fault
- 1,500 drawn grouped inputs of up to 25 MB, against an independent check of groups and of cuts at and
  beside their ends. They had very busy groups, keys at each size where the code changes its method,
  and quoted text that looks like rows. Each got the order that 47af4ec gives on fewer cores, and the
  600 plain ones got that of 3afa94a, the first version. One file of 870 MB takes within 5% of
  47af4ec's time.
- Fairness among a million records, with and without groups: by place, by neighbor and between seeds.
  Also where a group that's set aside lands, over 2,000 seeds.
- Peak memory in 388 drawn runs with groups that just fit or just don't, long keys and up to 60,000
  parts, which left 1.5 MB or more. Nine awkward inputs of 200 MB under six budgets took 11 s at most.
  The piles took no more of the disk than README.md says.
- 1,600 signals to a whole pipeline, so that the input ends as the signal comes. No shortened output
  was saved. Also `nohup`, and pausing and resuming a run.
- A full device, limits on file size, open files and address space, closed and non-blocking streams,
  sockets, 300 inputs from `<(…)`, and a file that may not be read (a write-only one in /proc).
- The output's folder filled or moved during a run, the unfinished or temporary one removed, and odd
  spellings of seeds, budgets, fields and parts.

Nothing was run as another user, so who can read what was judged from modes and access lists.
