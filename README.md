# pickers

Piece pay for orchard pickers in New Zealand. It shares each bin by the minutes that people worked
on it, adds paid rest breaks, and tops pay up to an hourly guarantee. It prints payslips (gross pay,
before holiday pay and tax), and shows what the older calculation underpaid.

That calculation is legacy/orchard_pay.py, which the command calls. It also has the grades and their
prices, so to change those, edit it and build again. Read the limits below before you pay anyone.

## Running it
Build it with `stet build`, which needs Python 3.11 and a C compiler. Keep tmp/main.foreign beside
tmp/main.

    tmp/main payslips sample/shifts.csv sample/bins.csv --rate 23.95
    tmp/main payslips sample/shifts.csv sample/bins.csv --rates sample/rates.csv
    tmp/main payslips sample/shifts.csv sample/bins.csv --rate 23.95 --cash
    tmp/main compare sample/shifts.csv sample/bins.csv --rate 23.95 --period week
    tmp/main shortfalls sample/shifts.csv sample/bins.csv --rate 23.95
    tmp/main shares sample/shifts.csv sample/bins.csv

The first begins:

    Payslip for Ana
    Guaranteed $23.95 an hour, checked each day
    Date        Worked  Rest    Bins  Breaks  Top-up   Total
    2027-03-01    7:30  0:20  209.81    9.33    0.00  219.14
    2027-03-02    5:00  0:10   48.31    4.00   71.44  123.75
    Gross pay    12:30  0:30  258.12   13.33   71.44  342.89

`--rate` is the guarantee, in dollars an hour. `--period` is how often it's checked: `day` (the
default), `week` or `fortnight`. Weeks start on Monday, unless `--period-start DATE` gives the first
day of any one period. A fortnight needs that option.

For pay in cash, `payslips` takes `--cash`. It rounds each picker's total for each period to the
nearest ten cents, and five cents goes up. **If the nearest would be below the guarantee, it rounds
up,** so a period's `Rounding` is from -0.04 to 0.09. Nothing is carried over, and `compare` and
`shortfalls` always use unrounded pay. In the sample, Mele's second day is guaranteed 35.93:

    Date        Worked  Rest    Bins  Breaks  Top-up  Rounding   Total
    2027-03-01    5:30  0:10  159.25    4.83    0.00      0.02  164.10
    2027-03-02    1:30  0:00    6.82    0.00   29.11      0.07   36.00
    Gross pay     7:00  0:10  166.07    4.83   29.11      0.09  200.10

`compare` and `shortfalls` also take `--older-period`, which is how often the older calculation was
run: `day`, `week` (the default) or `fortnight`. Its runs start where checking periods of that length
would, so `--period-start` moves them too. NOTES.md says how a run is divided among shorter checking
periods.

The first file has a row for each shift, which is unbroken work in one crew on one date. Pickers
clock off for meals and rest breaks, and the command adds the paid breaks that they're due. Those go
by stretch of work, which runs on past midnight until there's a gap of two hours or more.

    picker,crew,date,start,end
    Ana,North,2027-03-01,07:00,11:00

The second has a row for each bin. `end_date` is only needed for one that's finished on a later day.

    bin,grade,crew,date,start,end,end_date
    101,premium,North,2027-03-01,07:00,08:00,

If the guarantee changes by date or by picker, give `--rates FILE` in place of `--rate`. A row with
no picker sets the general rate, and a row with one sets that picker's own. The `picker` column may
be left out, and rows come in any order.

    from,rate,picker
    2027-03-01,23.95,
    2027-03-02,24.50,
    2027-03-01,26.35,Ana

A row holds from the start of its date until that picker's next row, or the next general row if it's
general. Rates may fall as well as rise. A picker's guarantee on a date is the higher of the general
rate and their own. Every shift's date needs a general rate.

All three files may have extra columns, which are ignored. But an extra column could be `picker` or
`end_date` under another heading, so:
- If the rates have no `picker` column, a row with anything in an extra column is a wrong record.
  Head the pickers' column `picker`, or add an empty one.
- If the bins have no `end_date` column, so is a row with anything in an extra column, even a note
  such as `wet`. Head the finishing dates `end_date`, or add an empty column of that name.

An extra column that's all blank is accepted in either file.

A row of blank cells is skipped, however many cells it has and wherever it is. The headings are the
first row that isn't blank, and each row after that needs a cell for each of them. A mistake's line
counts every line of the file.

It exits with 1 for a wrong record, naming the file and line, 2 for a wrong option or an unreadable
file, 3 if output was lost, and 4 if the Python module failed or gave an amount that can't be used.
A bin's price has to be written as whole cents, such as `3800` and not `38.00`, and be from $0 to
$1,000,000. If it isn't, the message names its grade.

## Limits
- **Rest breaks have had no legal check.** They're ten minutes each, at the picker's piece rate for
  that date or their guarantee on it, whichever is higher.
- **Nobody can be put on less than the general rate.** A lower rate of their own has no effect.
- **Past pay is worked out, not looked up.** It's what the rules and prices in legacy/orchard_pay.py
  give for these files. So give whole older runs, or "Paid" comes from just the part that's there.
  Each run is taken to have had the general rate on the earliest date that anyone worked in it, so a
  rise in mid run, or a higher contract, can show as a shortfall.
- **Changing a price also changes past pay,** and so what's owed, with no warning.
- **The module's prices are in cents,** so `38` is 38 cents. Its grades must be in lower case.
- **If the module's process is killed, there's no report, and the exit code isn't 4.** Nor is it 4
  if the module can't be loaded.
- **Names and tickets go as typed,** with no list to check them against. A misspelled picker is a
  second person, who can be in another crew at the same time. Two people with one name share a
  payslip. A picker in a misspelled crew gets only the guarantee. Tickets 7 and 007 are two bins.
  None of these is reported. A picker who has a rate but no shifts is named on standard error, since
  a misspelling there leaves the real picker without that rate.
- **A rate ends only with a later row.** A column such as `to` doesn't end it.
- **A file that's cut short may be read as it stands.** A last rate that's cut to `2` is $2.00.
- **Two columns can't share a heading,** even if both are extra.
- **Once a file has `picker` or `end_date`, its extra columns go unchecked,** even if that column is
  empty. A picker or a finishing date that's in another column is then ignored.
- **A bin's `end_date` may be at most seven days after its `date`,** or it's a wrong record. A slip
  within those days isn't caught if the crew worked on both dates, and shares the bin with whoever
  was in the crew in between.
- **Both ends of an overnight bin must be in the same files,** or it's refused. Keep a night's
  stretch of work in the same files too. If it's cut in two, each part earns its breaks by itself,
  and nothing warns you.
- **Part of an overnight bin is owed for the period when it was picked,** even if the older
  calculation paid it in a later one.

## What's proved
The proofs are about the calculations, and don't rule out a crash. For all the rules below, these
jobs are only tested:
- Reading the files and options, which includes skipping blank rows, refusing what's in an extra
  column, and matching different spellings of a name.
- Handing all the bins, and your `--period` and `--period-start`, to the new and older calculations.
- Choosing the periods that go into each total, and printing each amount in its place.

**Bins**
- A bin's price is one that the older module gave for its grade.
- Its shares add up to that price, and each is less than a cent from its exact part by minutes.
- Everyone who was in its crew while it was being filled has one share for each day that they worked
  on it, with exactly those minutes. Nobody else has any. This goes by the shifts that are dated from
  the bin's first day to its last. That a shift's times fall on its date is only tested.
- Nobody has a share for work that's more than seven days after the bin's first day.
- A bin that's been read is always shared, unless nobody worked on it on its first day or its last.

**Crews**
- No accepted timesheet has a picker in two shifts at once, and it keeps every shift that it was
  given.
- Nobody is paid in two crews at once. For example, if two crews each fill a bin within the same
  hour, a picker's two shares are for no more than 60 minutes in all.

**Days and breaks**
- Each minute of a shift, and each cent of a share, reaches that picker's day for that date, once.
  Between them, the pickers get exactly the price of all the bins.
- Every break that a picker's stretches earn is in their pay, once, wherever midnight falls.
- Each date has the breaks that its shifts' minutes earn, and those that its part of a gap earns.
  Finding the midnight that divides a gap is only tested.
- A date's breaks get the fewest cents that meet both that date's piece rate and that picker's
  guarantee on it.

**The guarantee**
- A picker's guarantee on a date is the higher of the general rate and any of their own that holds
  then, so it's never less than the general rate. With `--rate`, it's always that rate.
- Pay is never worked out if a shift's date has no general rate. If every shift's date has one, no
  shift is refused for want of a rate.
- Every shift is in one checking period. In each, a picker's pay covers all their minutes on the
  timesheet and their breaks, each at their guarantee for its date, and the top-up has no cent more
  than that takes.
- A picker's pay for a period stays the same if another picker's own rates, or rates that start
  after that period, are added, changed or taken away.
- A top-up is worked out from all of that picker's days in its period, and from no others, so a good
  period can't offset a poor one.

**Pay in cash**
- A period's rounded total can be paid in ten-cent coins, is less than ten cents from its unrounded
  total, and still meets the guarantee. Its bins, breaks and top-up stay as they are.
- A total that ends in 1 to 4 cents goes down, unless that would miss the guarantee. Then it goes up,
  as one that ends in 5 to 9 does.
- Bins, breaks, top-up and rounding add up to the total, in each period and in gross pay. Each amount
  in gross pay is the sum of its periods' amounts.

**Shortfalls**

Here "paid" means what the older module works out. Nothing checks that the orchard really paid it.
- A picker has one payment for each older run that they worked in, which is the older module's answer
  for them. The module is given just that run's shifts and bins, and the general rate on the earliest
  date that anyone worked in it. Converting records and amounts for Python, and back, is only tested.
- Each picker's period is compared once. Over all their periods, they're taken to have been paid
  exactly what the runs paid them, whatever the checking period. A period that holds whole runs was
  paid their sum.
- To divide a run among shorter periods, the older module works out each period alone, at the whole
  run's rate. Each period gets those bins and breaks. The rest of the run's pay goes to the periods
  in turn, each up to the top-up that it would have had alone, and the last takes what's left. That
  these are the right periods, in date order, and that each part reaches its period, is only tested.
- Paying a period's shortfall brings it to at least the guarantee, and an overpaid period takes
  nothing off the total that's owed.
- A period's "Below guarantee" is the fewest cents that bring what was paid up to the guarantee, and
  is never more than its shortfall.

## What's only tested
Besides the jobs named above: refusing a ticket that's listed twice, which line a mistake is given
for, naming pickers who have a rate but no shifts, the older module itself, and the reports,
including a payslip's list of guarantees and the order of their rows.

All four reports are checked against a minute-by-minute model. Its generated records have up to six
pickers, three crews and sixteen days of work, with days off between them. They cross the ends of
weeks and fortnights, both changes of the clocks, a new year and a leap day, with each length of
period and of older run, at one rate and at rates that rise and fall. The breaks of work round the
clock are checked against it too, with midnight at each minute of a stretch. A season of 180,000
shifts and 180,000 bins is checked to add up, at one rate and with 60,000 rows of rates, and takes
each command a few seconds. The model and the season both check payslips with and without `--cash`.

Files are read with generated extra columns and blank rows, and names with each letter that has a
capital, in both cases. test/amounts.py edits the older module to give good and bad amounts.

## What's checked as it runs
Python's amounts are checked on every call to be whole cents and in range, and its pay runs to have
an answer for every picker, and a total that isn't too large to hold. A run that's divided is checked
to have paid at least its periods' bins and breaks.
