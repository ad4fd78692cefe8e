# Reviews

## 2027-01-08, at c28723b
I found one small bug, which refuses a good file. I found no amount that breaks the stated rules,
and no panic.

### What I tried
- About 600 random orchards against my own model of the rules in NOTES.md. Every figure in all four
  reports agreed, with and without `--cash`. They had each length of period and of older run,
  changing rates, the edges of breaks and gaps, bins left for up to seven days, and both changes of
  the clocks.
- Odd files: byte-order marks, line endings, other encodings, stray quotes, repeated rows and
  headings, and files that are empty, cut short, swapped, linked or piped. Odd names, rates, times
  and options, the years 1 and 9998, and a full disk.
- Size: a season of 180,000 shifts, ten years, and one crew of 100 each took under 5 s a command,
  though `shares` needed 2 GB for that crew. A week of 420,000 shifts and bins took up to 16 s.

### Bug: a line with just a space stops the run
Add a line that has one space to the end of a copy of sample/shifts.csv:

    (cat sample/shifts.csv; echo ' ') > shifts.csv
    tmp/main payslips shifts.csv sample/bins.csv --rate 23.95

It should print the sample's payslips, since NOTES.md says "A cell with nothing visible in it is
blank, and a row of blank cells is skipped." It prints none, and exits with 1:

    pickers: shifts.csv:11: a row has a different number of cells than the header

A line with a tab or `,,` does the same, as does a space in the bins or the rates. An empty line is
skipped, and so is `,,,,`.

### For the owner to decide
The amounts are at $23.95 an hour, checked each day. The first four exit with 0 and no warning.
- **Should a rates file be refused if it has pickers under another heading?** With `from,rate,name`,
  the rows `2027-02-01,23.95,` and `2027-03-01,19.16,Bob` put everyone on 19.16. Ana's four hours get
  79.84, and not 99.80. README.md gives this limit.
- **Should a file that stops in mid line get a warning?** A last rate that's cut to `2027-03-01,2` is
  a guarantee of $2.00. A row that's cut just before its picker's name sets the general rate, and a
  bin that's cut just before its `end_date` can go wholly to its first day's crew.
- **Should a stretch that touches the files' first or last midnight get a warning?** Work from 22:30
  on Sunday to 01:30 pays 75.85. Split between two weeks' files, it loses its break and pays 71.86.
  README.md gives this limit.
- **Should `shortfalls` say when it may have only part of an older run?** Ana works four hours on
  Monday, with eight export bins, and four on Tuesday, with none. She's owed 95.81 for Tuesday, but
  Tuesday's records alone say 4.00. README.md gives this limit.
- **Should two ignored columns be allowed the same heading?** Two called `note` are refused with "two
  columns have the same name", though README.md says that other columns are ignored.
- **Should `--cash` go to the nearest ten cents even below the guarantee?** An hour and a half is
  guaranteed 35.93, and is paid 36.00 where the ticket would pay 35.90. That keeps SPEC.md's
  guarantee, and is the open question in NOTES.md.

Earlier tickets settled these limits. Each works as README.md says, and can still cost money:
- With his crew misspelled, Bob gets 99.80 in place of 189.59, and Ana gets his half of eight bins.
  A misspelled picker can be in two crews at once. Two pickers with one name lost a 95.80 top-up.
  Tickets 7 and 007 are both paid.
- An `end_date` that's a week late gave half a bin to someone who never touched it.
- Ana is owed 14.03 for Sunday's half of an overnight bin, though she had all of it on Monday.

## 2027-01-08, at 93f3fc7
A second look, where the review above didn't go. I found four bugs. The first pays the wrong picker
with no warning, and the others are small. The bug above is still open, as the code hasn't changed.

### What I tried
- The call to Python: an empty or hostile environment, modules with the same names in the current
  folder, a linked program, closed streams, 24 runs at once, and a process that's killed in mid run.
  In a scratch copy, I changed the grades and prices as README.md says to, and built again.
- Content that looks like something else: dates in other forms, names in other alphabets, and 6,000
  timesheets with two stray quote marks. None of those 6,000 lost a row without being refused.
- 200 random orchards, with rows shuffled, shifts cut in two, and crews and grades in another case.
  `payslips --cash`, `compare` and `shortfalls` stayed the same. Every day from 1950 to 2100 has the
  length that Python's zoneinfo gives it. All 24 given cases pass.
- Other shapes of large input: 100,000 pickers, 20,000 days, 50,000 bins that are each open for a
  week, 16,384 columns, and a million blank rows. Each took under 8 s. Sixty days of one crew of 300,
  with 72,000 bins, took 25 s and 1.8 GB for `shortfalls`.

### Bug 1: a later date in an extra column is missed unless it's written as 2027-03-02
With these as shifts.csv and bins.csv, run `tmp/main payslips shifts.csv bins.csv --rate 23.95`:

    picker,crew,date,start,end
    Ana,N,2027-03-01,07:00,08:00
    Bob,N,2027-03-02,07:00,08:00

    bin,grade,crew,date,start,end,finished
    1,premium,N,2027-03-01,07:30,08:00,2/03/2027

It should be refused. README.md says that bins with a later date in an extra column need an
`end_date` column, and "Without it they're refused, in case that date is when they were finished."
It is refused with `2027-03-02` in that cell, and so is `2/03/2027` under `end_date`.

It exits with 0 and no warning, and gives Ana the whole bin. She's paid 52.00 and Bob 23.95, where
the overnight bin pays her 23.95 and him 34.67. `2027-03-02 08:00`, `2027-3-2` and `2027/03/02` are
missed too. It takes a bin whose `end` is later on the clock than its `start`.

### Bug 2: some failures of the Python module are panics
README.md says that the exit code is 4 "if the Python module failed". An exception does give 4 and
one line. But these two exit with 101, nearly always with "stopped: Panic" and a stack trace.
Neither prints a report.
- Start `shortfalls` on files that take a few seconds, such as one picker's 20,000 days. Wait for
  its child process to appear, and end that with `kill -9`.
- Change the export price in legacy/orchard_pay.py to `45.50` or `4550 * 1.05`, build, and run
  `payslips` on the sample. A negative price does the same. The message names no grade or price.

### Bug 3: a Turkish name in capitals is a second picker
Run `payslips` with `--rate 23.95`, no bins, and these shifts:

    picker,crew,date,start,end
    Yılmaz,N,2027-03-01,07:00,08:00
    YILMAZ,S,2027-03-01,07:00,08:00

It should be refused, since NOTES.md says that names ignore case, and nobody is in two crews at
once. It exits with 0, and pays 23.95 twice for the one hour. `İpek` and `ipek` are two people too.

### Bug 4: a row of blank cells above the headings stops the run
A spreadsheet whose first row is empty can be saved this way:

    (echo ',,,,'; cat sample/shifts.csv) > shifts.csv
    tmp/main payslips shifts.csv sample/bins.csv --rate 23.95

It should print the sample's payslips, since NOTES.md says that "a row of blank cells is skipped".
An empty line there is skipped. It exits with 1:

    pickers: shifts.csv:1: there's no column named picker

### For the owner to decide
- **Should past pay keep the prices that it was paid at?** README.md says to change prices by editing
  the older module, and that past pay goes by that module. Raising premium from 5200 to 6000 moves
  what's owed for the sample's days from 159.71 to 188.04, and "Below guarantee" from 99.82 to 95.60,
  with no warning.
- **Should a price that's typed in dollars be caught?** The module says that its money is in cents.
  With `"local": 38.00`, a bin pays 38 cents, with no warning.
- **Should a new grade be allowed a capital letter?** With `"Gold": 7000` added, a bin of Gold or gold
  is refused: "the grade Gold has no price (these do: premium, Gold, ...". Only a grade that the
  module has in lower case works, and neither it nor README.md says so.
- **Should a rates file be refused if it has a column such as `to`?** With `from,rate,picker,to`, the
  row `2027-02-01,30.00,Ana,2027-02-14` still guarantees Ana 30.00 in March, with no warning.
  README.md says that other columns are ignored.
