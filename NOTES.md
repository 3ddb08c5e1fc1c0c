# Notes

## Open questions about the spec
None.

## Rules that must always hold
1. No record is lost, repeated or changed: the output holds exactly the input's records.
2. The same input, seed and settings give me the order that they gave before, from a file or a pipe,
   on any machine.
3. A group is never split, even between parts, and its records stay in the input's order.
4. Every order is equally likely, whether or not the input fits in memory.
5. It stays within my memory budget, however large the file, a group or a record is, and however
   uneven the groups are. That is, its peak resident memory is at most the budget plus 6 MB, for
   every budget and seed, on any number of cores. The budget covers the list of parts too, all
   names and paths, and a header, a quoted key or an unclosed quote of any size. Where a run can't
   keep to that, it's refused and says why.
6. The parts have the sizes that I asked for, as nearly as whole groups allow.
7. A run that fails says why, and leaves nothing behind. No file or folder ever looks finished and
   isn't.
8. A run that I stop with SIGINT, SIGTERM or SIGHUP leaves nothing behind, and doesn't look like a
   crash. It ends by my signal, and prints nothing or one line that begins `fairshuffle:`.
9. With `--csv` or `--header`, each file that I get is a table in its own right: my byte-order mark
   and my header once, on top, and then only whole rows. Together they hold exactly my rows, byte
   for byte. A refused input writes nothing, not even the header.
10. With `--csv`, rows whose keys have the same value are one group, however they're quoted.
11. A table's rows get the order that plain lines with the same lengths and keys get, leaving out
    the header and the mark.
12. However the same records are divided among files, the same seed and settings give the same order.
13. Writing into a folder of mine never changes who may use it.

## Other rules that a user would notice
- Without `--csv`, a record is a line of any bytes, and fields are divided by one byte, as for `cut`.
- With `--csv`, a closing quote, a CR and then the input's end are refused, since that's no CR LF.
- If a table has several faults, the first record that has one is reported, though a later input
  that's refused as a whole may be reported first. Only a newline ends a line, so a CR by itself
  isn't counted in `line N`.
- Inputs are read in turn, with one open at a time. One that's missing or can't be opened is refused
  before any is read.
- What the names take is measured as the run starts, so the number that a budget allows varies by
  machine and by where the files are. It never affects the order. Up to 64 usual ones take nothing.
- A very long path for the temporary folder counts against the budget even if no piles are needed.
- With `--csv` or `--header`, the output has a mark if one came before the first header or row. So an
  empty first input doesn't decide that.
- An empty input has no header. If all are empty, a `--group-by` that names a column is refused.
- A header needn't have as many fields as the rows. It's given a newline if it lacks one, and one of
  more than 64 KB is kept in `--temp-dir`.
- A column's name is matched byte for byte, and may be empty. With `--header`, `+1` is a name.
- Records with the same field are one group wherever they stand, and come out side by side.
- If a record lacks the field, the run is refused. That's usually a wrong separator, and guessing
  would make the whole file one group, which would come out unshuffled.
- With `--group-by 1`, a bad quote in the first record is reported as that, and not as a forgotten
  separator. A first column that's chosen by its name isn't checked for one.
- A part's size is a number of records, or a percentage of them, and not bytes.
- If a part should end inside a group, the group stays whole, in the part where it began. The later
  cuts stay where they were asked for, so the next part is smaller, and may be empty.
- An input's last record is given a newline if it lacks one. No other byte is changed.
- Keys are compared byte for byte. The CR of a CR LF isn't part of one, and an empty field is a key.
- A byte-order mark is special only as the first three bytes of each input. Anywhere else it's part
  of its record and of its key, as it is where two exports were joined into one file.
- A blank line is a record with one empty field, so grouping by a later field refuses it.
- Percentages may have six decimal places. Their running total is rounded down to whole records.
- Parts' names are padded to sort in order, as in part-01, and joining them gives the order that one
  file would have had.
- If the `--out` folder is made during a run, or its access is changed before the last part is
  written, the run is refused.
- An empty `--out` folder keeps its SELinux label too, but no other extended attributes.
- Parts that don't add up are refused before any is written, but counts can only be checked once the
  input has been read.
- An input is shuffled without piles if it takes well under half of the budget, and under 2 GB. Only
  an input that needs piles, or has a long header, finds out that `--temp-dir` is wrong.
- Piles can't be made in a temporary folder that has a folder named `.fairshuffle-pile` in it.
- Each level of scattering keeps up to 128 files open, and busy groups and long records take up to
  about 50 more. Each core takes two, and eight are kept free. If the system's hard limit is too low
  for that, the run exits with 1 and says so. Under 6, the runtime may exit with 102 before it starts.
- A seed has 64 bits, so seeds can't reach every order of more than 20 records, and the order is no
  secret from someone who studies the output.
- SIGINT, SIGTERM and SIGHUP remove an unfinished output. After SIGKILL it stays under a hidden name,
  until the next run with the same `--out`, and an empty file may be left in `--temp-dir`.
- Those three signals end a run at once, with no message, if it's writing to standard output, a pipe
  or a terminal, even one that has stalled. Freeing many GB of piles may take the system a moment.
- Removing an unfinished file or folder gets up to 30 seconds. A second Ctrl-C cuts that short, and
  leaves what SIGKILL would.
- If the reader of standard output goes away, as `head` does, the run ends quietly with 141.
