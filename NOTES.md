# Notes

## Open questions about the spec
None.

## Rules that must always hold
1. No record is lost, repeated or changed: the output holds exactly the input's records, byte for
   byte, except that an input's last record is given a newline if it lacks one.
2. The same records, seed and settings give the same order, on any machine and in every version.
   That's so whether they come from a file or a pipe, and however they're divided among files. A
   table's rows get the order that plain lines with the same lengths and keys get, leaving out the
   header and the byte-order mark.
3. Records with the same key are one group, wherever they stand, and with `--csv` however the key is
   quoted. A group is never split, even between parts, and its records stay in the input's order.
4. Every order is equally likely, whether or not the input fits in memory.
5. Peak resident memory is at most the budget plus 6 MB, for every budget and seed, on any number of
   cores. That's so however large the file, a group, a record, a header, a key or an unclosed quote
   is, and however uneven the groups are. The budget covers the list of parts too, and all names and
   paths. Where a run can't keep to that, it's refused and says why.
6. The parts have the sizes that were asked for, as nearly as whole groups allow.
7. A run that fails, or is stopped by SIGINT, SIGTERM or SIGHUP, leaves nothing behind, and no file
   or folder ever looks finished and isn't. One that fails says why, and a refused input writes
   nothing, not even a header. One that's stopped ends by that signal, and prints nothing or one line
   that begins `fairshuffle:`.
8. With `--csv` or `--header`, each file of the output is a table in its own right. It has the
   input's mark and header once, on top, and then only whole rows.
9. Writing into a user's folder never changes who may use it.

## Other rules that a user would notice
**Records and keys**
- A plain record may hold any bytes. Keys are compared byte for byte. The CR of a CR LF isn't part of
  one, and an empty field is a key.
- A blank line is a record with one empty field, so grouping by a later field refuses it.
- With `--csv`, a closing quote, a CR and then the input's end are refused, since that's no CR LF.
- A byte-order mark is special only as the first three bytes of each input. Anywhere else it's part
  of its record and of its key.

**Headers**
- If every input is empty, a `--group-by` that names a column is refused.
- A header needn't have as many fields as the rows. It's given a newline if it lacks one, and one of
  more than 64 KB is kept in `--temp-dir`.
- A column's name may be empty. With `--header`, `+1` is a name.

**Refusals**
- Inputs are read in turn, with one open at a time. One that's missing or can't be opened is refused
  before any is read.
- If a table has several faults, the first record that has one is reported, though a later input
  that's refused as a whole may be reported first. Only a newline ends a line, so a CR by itself
  isn't counted in `line N`.
- With `--group-by 1`, a bad quote in the first record is reported as that, and not as a forgotten
  separator. A first column that's chosen by its name isn't checked for one.
- Parts that don't add up are refused before any is written, but counts can only be checked once the
  input has been read.

**Parts**
- Percentages may have six decimal places. Their running total is rounded down to whole records.
- A group that runs past the end of its part doesn't move the later cuts.
- Parts' names are padded to sort in order, as in part-01, and joining them gives the order that one
  file would have had.
- If the `--out` folder is made during a run, or its access is changed before the last part is
  written, the run is refused.
- An empty `--out` folder keeps its SELinux label too, but no other extended attributes.

**Memory, piles and open files**
- What the names take is measured as the run starts, so the number that a budget allows varies by
  machine and by where the files are. It never affects the order. Up to 64 usual ones take nothing.
- A very long path for the temporary folder counts against the budget even if no piles are needed.
- An input is shuffled without piles if it takes well under half of the budget, and under 2 GB. Only
  an input that needs piles, or has a long header, finds out that `--temp-dir` is wrong.
- Each level of scattering keeps up to 128 files open, and busy groups and long records take up to
  about 50 more. Each core takes two, and eight are kept free. With a hard limit below 6, the
  runtime may exit with 102 before the program starts.

**Seeds**
- A seed has 64 bits, so seeds can't reach every order of more than 20 records, and the order is no
  secret from someone who studies the output.

**Stopping a run**
- After SIGKILL, an unfinished output stays under a hidden name until the next run with the same
  `--out`, and an empty file may be left in `--temp-dir`.
- SIGINT, SIGTERM and SIGHUP end a run at once, with no message, if it's writing to standard output,
  a pipe or a terminal, even one that has stalled. Freeing many GB of piles may take the system a
  moment.
- Removing an unfinished file or folder gets up to 30 seconds. A second Ctrl-C cuts that short, and
  leaves what SIGKILL would.
- If the reader of standard output goes away, as `head` does, the run ends quietly with 141.
