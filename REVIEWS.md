# Reviews

## 2027-01-08, at c28723b
I found one small bug, which refuses a good file. I found no amount that breaks the stated rules,
and no panic.

### What I tried
- About 600 random orchards against my own model of the rules in NOTES.md. Every figure in all four
  reports agreed, with and without `--cash`. They had each length of period and of older run,
  changing rates, the edges of breaks and gaps, bins left for up to seven days, and both changes of
  the clocks.
- Odd files: byte-order marks, line endings, other encodings, stray quotes, repeated rows and
  headings, and files that are empty, cut short, swapped, linked or piped. Odd names, rates, times
  and options, the years 1 and 9998, and a full disk.
- Size: a season of 180,000 shifts, ten years, and one crew of 100 each took under 5 s a command,
  though `shares` needed 2 GB for that crew. A week of 420,000 shifts and bins took up to 16 s.

### Bug: a line with just a space stops the run
Add a line that has one space to the end of a copy of sample/shifts.csv:

    (cat sample/shifts.csv; echo ' ') > shifts.csv
    tmp/main payslips shifts.csv sample/bins.csv --rate 23.95

It should print the sample's payslips, since NOTES.md says "A cell with nothing visible in it is
blank, and a row of blank cells is skipped." It prints none, and exits with 1:

    pickers: shifts.csv:11: a row has a different number of cells than the header

A line with a tab or `,,` does the same, as does a space in the bins or the rates. An empty line is
skipped, and so is `,,,,`.

### For the owner to decide
The amounts are at $23.95 an hour, checked each day. The first four exit with 0 and no warning.
- **Should a rates file be refused if it has pickers under another heading?** With `from,rate,name`,
  the rows `2027-02-01,23.95,` and `2027-03-01,19.16,Bob` put everyone on 19.16. Ana's four hours get
  79.84, and not 99.80. README.md gives this limit.
- **Should a file that stops in mid line get a warning?** A last rate that's cut to `2027-03-01,2` is
  a guarantee of $2.00. A row that's cut just before its picker's name sets the general rate, and a
  bin that's cut just before its `end_date` can go wholly to its first day's crew.
- **Should a stretch that touches the files' first or last midnight get a warning?** Work from 22:30
  on Sunday to 01:30 pays 75.85. Split between two weeks' files, it loses its break and pays 71.86.
  README.md gives this limit.
- **Should `shortfalls` say when it may have only part of an older run?** Ana works four hours on
  Monday, with eight export bins, and four on Tuesday, with none. She's owed 95.81 for Tuesday, but
  Tuesday's records alone say 4.00. README.md gives this limit.
- **Should two ignored columns be allowed the same heading?** Two called `note` are refused with "two
  columns have the same name", though README.md says that other columns are ignored.
- **Should `--cash` go to the nearest ten cents even below the guarantee?** An hour and a half is
  guaranteed 35.93, and is paid 36.00 where the ticket would pay 35.90. That keeps SPEC.md's
  guarantee, and is the open question in NOTES.md.

Earlier tickets settled these limits. Each works as README.md says, and can still cost money:
- With his crew misspelled, Bob gets 99.80 in place of 189.59, and Ana gets his half of eight bins.
  A misspelled picker can be in two crews at once. Two pickers with one name lost a 95.80 top-up.
  Tickets 7 and 007 are both paid.
- An `end_date` that's a week late gave half a bin to someone who never touched it.
- Ana is owed 14.03 for Sunday's half of an overnight bin, though she had all of it on Monday.
