# pickers

This command works out piece pay for orchard pickers in New Zealand. It shares each bin's price by
the minutes that people worked on it, adds paid rest breaks, and tops pay up to an hourly guarantee
that you set. It prints payslips of gross pay, before holiday pay and tax.

It also shows what the orchard's older calculation underpaid. That calculation divided each bin
equally among the day's crew. It's in the Python module legacy/orchard_pay.py, which the command
calls.

Read the [limits](#limits) before you pay anyone.

## Doing a pay run

### 1. Build the program
Run `stet build`, which needs Python 3.11 and a C compiler. It writes tmp/main and tmp/main.foreign,
which have to stay side by side.

The grades and their prices are in legacy/orchard_pay.py. To change them, edit it and build again. A
price has to be written as whole cents, such as `3800` and not `38.00`, and be from $0 to $1,000,000.

### 2. List the shifts and the bins
A pay run reads two CSV files, and sample/ has one of each.

The first is the timesheet. It has a row for each shift, which is unbroken work in one crew on one
date. Times are those on New Zealand's clocks. A shift ends by 24:00, so night work takes two rows.

    picker,crew,date,start,end
    Ana,North,2027-03-01,07:00,11:00

Pickers clock off for meals and rest breaks, and the command adds the paid breaks that they're due.
Those go by stretch of work, which runs on past midnight until there's a gap of two hours or more.

The second file has a row for each bin, which begins with its ticket. `end_date` is only needed for a
bin that's finished on a later day.

    bin,grade,crew,date,start,end,end_date
    101,premium,North,2027-03-01,07:00,08:00,

### 3. Print the payslips
Give `payslips` the two files, and the guarantee in dollars an hour:

    tmp/main payslips sample/shifts.csv sample/bins.csv --rate 23.95

It prints a payslip for each picker. This is the first:

    Payslip for Ana
    Guaranteed $23.95 an hour, checked each day
    Date        Worked  Rest    Bins  Breaks  Top-up   Total
    2027-03-01    7:30  0:20  209.81    9.33    0.00  219.14
    2027-03-02    5:00  0:10   48.31    4.00   71.44  123.75
    Gross pay    12:30  0:30  258.12   13.33   71.44  342.89

Worked is Ana's time on the timesheet, and Rest is the time for the breaks that she's due. Bins is
her shares of the bins, and Breaks is her pay for that rest. On the second day those two fall short
of the guarantee for her work and rest, so a Top-up makes up the difference.

## Options for a pay run

### How often the guarantee is checked
`--period` sets the checking period, which is a `day` (the default), a `week` or a `fortnight`. Each
period is topped up by itself. Weeks start on Monday, unless `--period-start DATE` gives the first
day of any one period. A fortnight needs that option.

### Guarantees that change
If the guarantee changes by date or by picker, give a file of rates in place of `--rate`:

    tmp/main payslips sample/shifts.csv sample/bins.csv --rates sample/rates.csv

A row with no picker sets the general rate, and a row with one sets that picker's own. The `picker`
column may be left out, and rows come in any order.

    from,rate,picker
    2027-03-01,23.95,
    2027-03-02,24.50,
    2027-03-01,26.35,Ana

A row holds from the start of its date until that picker's next row, or the next general row if it's
general. Rates may fall as well as rise. A picker's guarantee on a date is the higher of the general
rate and their own. Every shift's date needs a general rate, even if its picker has their own.

A picker who has a rate but no shifts is named once on standard error, since a misspelling there
leaves the real picker without that rate. The report is still printed.

### Paying in cash
`--cash` rounds each picker's total for each period to the nearest ten cents, and five cents goes up.
**If the nearest would be below the guarantee, it rounds up,** so a period's Rounding is from -0.04
to 0.09. Nothing is carried over, and gross pay is the sum of the rounded periods.

    tmp/main payslips sample/shifts.csv sample/bins.csv --rate 23.95 --cash

Mele's second day is guaranteed 35.93, so it goes up:

    Date        Worked  Rest    Bins  Breaks  Top-up  Rounding   Total
    2027-03-01    5:30  0:10  159.25    4.83    0.00      0.02  164.10
    2027-03-02    1:30  0:00    6.82    0.00   29.11      0.07   36.00
    Gross pay     7:00  0:10  166.07    4.83   29.11      0.09  200.10

## The other reports

### `shares`: who got what from each bin?

    tmp/main shares sample/shifts.csv sample/bins.csv

A bin has a row for each picker and date, and its price is beside the last of them. Here are the
rows for a bin that was left overnight:

    Bin  Grade    Picker  Date        Minutes  Share  Price
    107  export   Ana     2027-03-01       15   5.06
    107  export   Ana     2027-03-02       60  20.22
    107  export   Hēmi    2027-03-02       60  20.22  45.50

### `compare`: how does each picker's pay differ from the older calculation's?

    tmp/main compare sample/shifts.csv sample/bins.csv --rate 23.95

It adds up each picker's pay for all the dates in the files, once by each calculation. It begins:

    Picker            Bins  Breaks  Top-up   Total
    Ana     older   185.65    7.98  105.74  299.37
            new     258.12   13.33   71.44  342.89
            change   72.47    5.35  -34.30   43.52
    Hēmi    older   312.40    7.98    0.00  320.38
            new     236.81   12.38   71.44  320.63
            change  -75.59    4.40   71.44    0.25

**A change isn't what's owed,** because in it an overpaid period offsets an underpaid one. Hēmi's
change is 0.25, but the next report shows that he's owed 83.61.

### `shortfalls`: which periods were underpaid, and by how much?

    tmp/main shortfalls sample/shifts.csv sample/bins.csv --rate 23.95

It lists each checking period that the older calculation underpaid, or else prints "No shortfalls."

    Picker    Period        Paid     Due    Owed  Below guarantee
    Ana       2027-03-01  179.62  219.14   39.52             7.99
    Ana       2027-03-02  119.75  123.75    4.00             4.00
    Ana       total                        43.52            11.99
    Hēmi      2027-03-02   40.14  123.75   83.61            83.61
    Hēmi      total                        83.61            83.61
    Mele      2027-03-01  131.50  164.08   32.58             4.22
    Mele      total                        32.58             4.22
    Everyone  total                       159.71            99.82

- **Paid** is what the older calculation works out for the period.
- **Due** is the period's whole pay under the new rules, which is its Total on the payslip.
- **Owed** is Due less Paid, and is the period's shortfall. An overpaid period isn't listed, and
  takes nothing off the totals.
- **Below guarantee** is the part of Owed that's needed just to bring Paid up to the guarantee. It's
  included in Owed, so don't add the two.

### Options for `compare` and `shortfalls`
Both take `--rate` or `--rates`, `--period` and `--period-start`, as `payslips` does. They always use
unrounded pay, so they don't take `--cash`.

`--older-period` says how often the older calculation was run, which is each `day`, `week` (the
default) or `fortnight`. These older runs start where checking periods of that length would, so
`--period-start` moves them too. Each is taken to have had one rate for all its pickers, which is the
general rate on the earliest date that anyone worked in it.

A checking period that holds whole runs was paid their sum. If a run is longer than a period, each
picker's pay for it is divided among the periods that they worked in. Each period gets the bins and
breaks that a run of its own would have paid, at the whole run's rate. The rest goes to the periods
in date order, each up to the top-up that it would have had alone, and the last takes what's left.

## Untidy files and mistakes
A row of blank cells is skipped, however many cells it has and wherever it is. The headings are the
first row that isn't blank, and each row after that needs a cell for each of them.

All three files may have extra columns, which are ignored. But an extra column could be `picker` or
`end_date` under another heading, so there are two exceptions:
- If the rates have no `picker` column, a row with anything in an extra column is a wrong record.
  Head the pickers' column `picker`, or add an empty one.
- If the bins have no `end_date` column, so is a row with anything in an extra column, even a note
  such as `wet`. Head the finishing dates `end_date`, or add an empty column of that name.

An extra column that's all blank is accepted in either file.

One wrong record stops the command, and no report is printed. The exit code says what went wrong:
- 1 means a wrong record. The message gives its file and line, counting every line of the file.
- 2 means a wrong option, or a file that can't be read.
- 3 means that output was lost.
- 4 means that the Python module failed, or gave an amount that can't be used. If that's a price, the
  message names its grade.

## Limits

### These can give wrong pay with no warning
- **Names and tickets go as typed,** with no list to check them against. A misspelled picker is a
  second person, who can be in another crew at the same time. Two people with one name share a
  payslip. A picker in a misspelled crew gets only the guarantee. Tickets 7 and 007 are two bins.
- **Once a file has `picker` or `end_date`, its extra columns go unchecked,** even if that column is
  empty. A picker or a finishing date that's in another column is then ignored.
- **An `end_date` that's a few days out isn't caught** if the crew worked on both dates. The bin is
  shared with whoever was in the crew in between.
- **A night's stretch of work has to be in the same files.** If it's cut in two, each part earns its
  breaks by itself.
- **A file that's cut short may be read as it stands.** A last rate that's cut to `2` is $2.00.
- **A rate ends only with a later row.** A column such as `to` doesn't end it.
- **Nobody can be put on less than the general rate.** A lower rate of their own has no effect.
- **The module's prices are in cents,** so `38` is 38 cents.
- **Rest breaks have had no legal check.** They're ten minutes each, at the picker's piece rate for
  that date or their guarantee on it, whichever is higher.

### These can make past pay, and so what's owed, wrong with no warning
- **Past pay is worked out, not looked up.** It's what the rules and prices in legacy/orchard_pay.py
  give for these files, and nothing checks that the orchard really paid it. Give whole older runs,
  or Paid comes from just the part that's there.
- **Changing a price also changes past pay.**
- **An older run has just one rate,** so a rise in mid run, or a higher contract, can show as a
  shortfall.
- **Part of an overnight bin is owed for the period when it was picked,** even if the older
  calculation paid it in a later one.

### These stop the command
- **A bin's `end_date` may be at most seven days after its `date`,** or it's a wrong record.
- **Both ends of an overnight bin must be in the same files,** or it's refused.
- **Two columns can't share a heading,** even if both are extra.
- **The module's grades must be in lower case.**
- **If the module's process is killed, there's no report, and the exit code isn't 4.** Nor is it 4
  if the module can't be loaded.

## What's proved
`stet prove` shows that these rules hold for every input. They're about the calculations, and don't
rule out a crash. They also rely on the jobs under [What's only tested](#whats-only-tested).

**Bins**
- A bin's price is one that the older module gave for its grade.
- Its shares add up to that price, and each is less than a cent from its exact part by minutes.
- Everyone who was in its crew while it was being filled has one share for each day that they worked
  on it, with exactly those minutes. Nobody else has any. This goes by the shifts that are dated from
  the bin's first day to its last.
- Nobody has a share for work that's more than seven days after the bin's first day.
- A bin that's been read is always shared, unless nobody worked on it on its first day or its last.

**Crews**
- No accepted timesheet has a picker in two shifts at once, and it keeps every shift that it was
  given.
- Nobody is paid in two crews at once. For example, if two crews each fill a bin within the same
  hour, a picker's two shares are for no more than 60 minutes in all.

**Days and breaks**
- Each minute of a shift, and each cent of a share, reaches that picker's day for that date, once.
  Between them, the pickers get exactly the price of all the bins.
- Every break that a picker's stretches earn is in their pay, once, wherever midnight falls.
- Each date has the breaks that its shifts' minutes earn, and those that its part of a gap earns.
- A date's breaks get the fewest cents that meet both that date's piece rate and that picker's
  guarantee on it.

**The guarantee**
- A picker's guarantee on a date is the higher of the general rate and any of their own that holds
  then, so it's never less than the general rate. With `--rate`, it's always that rate.
- Pay is never worked out if a shift's date has no general rate. If every shift's date has one, no
  shift is refused for want of a rate.
- Every shift is in one checking period. In each, a picker's pay covers all their minutes on the
  timesheet and their breaks, each at their guarantee for its date, and the top-up has no cent more
  than that takes.
- A picker's pay for a period stays the same if another picker's own rates, or rates that start
  after that period, are added, changed or taken away.
- A top-up is worked out from all of that picker's days in its period, and from no others, so a good
  period can't offset a poor one.

**Pay in cash**
- A period's rounded total can be paid in ten-cent coins, is less than ten cents from its unrounded
  total, and still meets the guarantee. Its bins, breaks and top-up stay as they are.
- A total that ends in 1 to 4 cents goes down, unless that would miss the guarantee. Then it goes up,
  as one that ends in 5 to 9 does.
- Bins, breaks, top-up and rounding add up to the total, in each period and in gross pay. Each amount
  in gross pay is the sum of its periods' amounts.

**Shortfalls**
- A picker has one payment for each older run that they worked in, which is the older module's answer
  for them. The module is given just that run's shifts and bins, and the general rate on the earliest
  date that anyone worked in it.
- Each of a picker's periods is checked for a shortfall once. Over all their periods, they're taken
  to have been paid exactly what the runs paid them, whatever the checking period. A period that
  holds whole runs was paid their sum.
- To divide a run, the older module works out each shorter period alone, at the whole run's rate.
  Given a list of those periods, the run is cut into a part for each. A part has its period's bins
  and breaks. The rest goes to the parts in turn, each up to the top-up that its period would have
  had alone, and the last takes what's left.
- Paying a period's shortfall brings it to at least the guarantee, and an overpaid period takes
  nothing off the total that's owed.
- A period's Below guarantee is the fewest cents that bring what was paid up to the guarantee, and is
  never more than its shortfall.

## What's only tested
These jobs have tests, but no proof:
- **Reading the files and options.** That includes skipping blank rows, refusing what's in an extra
  column, matching the spellings of a name, refusing a ticket that's listed twice, giving a mistake's
  line, and naming pickers who have a rate but no shifts.
- **Turning clock times into minutes.** That includes putting a shift's times on its own date, and
  finding the midnight that divides a gap.
- **Choosing who gets a bin's odd cents.**
- **Handing on what was read,** so that the new and older calculations get all the bins, and your
  `--period` and `--period-start`.
- **The older module itself,** and converting records and amounts for Python and back.
- **Choosing the periods that a run is divided among,** putting them in date order, and getting each
  part to its period.
- **Making the reports.** That includes choosing the periods that go into each total, the changes in
  `compare`, the totals of Below guarantee, a payslip's list of guarantees, the order of the rows,
  and printing each amount in its place.

Since nothing is proved about the older module, its answers are checked on every call. Its amounts
have to be whole cents and in range. A run has to have an answer for every picker, and a total that
isn't too large to hold. One that's divided has to have paid at least its periods' bins and breaks.
If any of those checks fails, the command exits with 4.

### How it's tested
`stet test --scripts` runs the tests. Each module's are beside it in src/, those of the whole command
are in src/main.tests and src/scenes/, and the scripts in test/ try the built program and the older
module.

All four reports are checked against a minute-by-minute model. Its generated records have up to six
pickers, three crews and sixteen days of work, with days off between them. They cross the ends of
weeks and fortnights, both changes of the clocks, a new year and a leap day, with each length of
period and of older run, at one rate and at rates that rise and fall. The breaks of work round the
clock are checked against it too, with midnight at each minute of a stretch. A season of 180,000
shifts and 180,000 bins is checked to add up, at one rate and with 60,000 rows of rates, and takes
each command a few seconds. The model and the season both check payslips with and without `--cash`.

Files are read with generated extra columns and blank rows, and names with each letter that has a
capital, in both cases. test/amounts.py edits the older module to give good and bad amounts.
