# Notes

## Open questions about the spec
1. **Should more than 10,000 parts be refused if the folder's own name has over 238 bytes?** Today
   they aren't. The library then hides the unfinished folder where we can't find it, so it does the
   syncing, at about 70 bytes a part. With a small budget and a hard input, that can go over the
   promise by up to about 1.2 MB.

## Rules that must always hold
1. No record is lost, repeated or changed: the output holds exactly the input's records.
2. The same input, seed and settings give me the order that they gave before, from a file or a pipe,
   on any machine.
3. A group is never split, even between parts, and its records stay in the input's order.
4. Every order is equally likely, whether or not the input fits in memory.
5. It stays within my memory budget, however large the file, a group or a record is, and however
   uneven the groups are. That is, its peak resident memory is at most the budget plus 6 MB, for
   every budget and seed, on any number of cores. The budget covers the list of parts too. Where a
   run can't keep to that, it's refused and says why.
6. The parts have the sizes that I asked for, as nearly as whole groups allow.
7. A run that fails says so, and never leaves a file or a folder that looks finished and isn't.
8. A run that I stop leaves nothing behind, and doesn't look like a crash. It ends by my signal, and
   prints nothing or one line that begins `fairshuffle:`.

## Other rules that a user would notice
- A record is a line of any bytes. Fields are divided by one byte, as for `cut`. CSV's quotes mean
  nothing, and a header is shuffled like any other line.
- Records with the same field are one group wherever they stand, and come out side by side.
- If a record lacks the field, the run is refused. That's usually a wrong separator, and guessing
  would make the whole file one group, which would come out unshuffled.
- A part's size is a number of records, or a percentage of them, and not bytes.
- If a part should end inside a group, the group stays whole, in the part where it began. The later
  cuts stay where they were asked for, so the next part is smaller, and may be empty.
- A last record that lacks its newline is given one. No other byte is changed.
- Keys are compared byte for byte. The CR of a CR LF isn't part of one, and an empty field is a key.
- A byte-order mark is refused only as the input's first three bytes, with `--group-by 1`. Anywhere
  else it's part of its record and of its key, as it is where two exports were joined.
- A blank line is a record with one empty field, so grouping by a later field refuses it.
- Percentages may have six decimal places. Their running total is rounded down to whole records.
- Parts' names are padded to sort in order, as in part-01, and joining them gives the order that one
  file would have had.
- Parts that don't add up are refused before any is written, but counts can only be checked once the
  input has been read.
- An input is shuffled without piles if it takes well under half of the budget, and under 2 GB. Only
  an input that needs piles finds out that `--temp-dir` is wrong.
- Each level of scattering keeps up to 128 files open, and busy groups and long records take up to
  about 50 more. If the system's hard limit is too low for that, the run fails and says so.
- A seed has 64 bits, so seeds can't reach every order of more than 20 records, and the order is no
  secret from someone who studies the output.
- SIGINT, SIGTERM and SIGHUP remove an unfinished output. After SIGKILL it stays under a hidden name,
  until the next run with the same `--out`, and an empty file may be left in `--temp-dir`.
- Those three signals end a run at once, with no message, if it's writing to standard output, a pipe
  or a terminal, even one that has stalled. Freeing many GB of piles may take the system a moment.
- Removing an unfinished file or folder gets up to 30 seconds. A second Ctrl-C cuts that short, and
  leaves what SIGKILL would.
- If the reader of standard output goes away, as `head` does, the run ends quietly with 141.
