# pickers

Piece pay for orchard pickers in New Zealand. It shares each bin by the minutes that people worked
on it, adds paid rest breaks, and tops pay up to an hourly guarantee. It prints payslips (gross pay,
before holiday pay and tax), and shows what the older calculation underpaid.

That calculation is legacy/orchard_pay.py, which the command calls. It also has the grades and their
prices, so to change those, edit it and build again. Read the open questions in NOTES.md before you
pay anyone.

## Running it
Build it with `stet build`, which needs Python 3.11 and a C compiler. Keep tmp/main.foreign beside
tmp/main.

    tmp/main payslips sample/shifts.csv sample/bins.csv --rate 23.95
    tmp/main compare sample/shifts.csv sample/bins.csv --rate 23.95 --period week
    tmp/main shortfalls sample/shifts.csv sample/bins.csv --rate 23.95
    tmp/main shares sample/shifts.csv sample/bins.csv

The first begins:

    Payslip for Ana
    Guaranteed $23.95 an hour, checked each day
    Date        Worked  Rest    Bins  Breaks  Top-up   Total
    2027-03-01    7:30  0:20  209.81    9.33    0.00  219.14
    2027-03-02    5:00  0:10   48.31    4.00   71.44  123.75
    Gross pay    12:30  0:30  258.12   13.33   71.44  342.89

`--rate` is the guarantee, in dollars an hour. `--period` is how often it's checked: `day` (the
default), `week` or `fortnight`. Weeks start on Monday, unless `--period-start DATE` gives the first
day of any one period. A fortnight needs that option.

The first file has a row for each unbroken stretch of work in one crew. Pickers clock off for meals
and rest breaks, and the command adds the paid breaks that they're due.

    picker,crew,date,start,end
    Ana,North,2027-03-01,07:00,11:00

The second has a row for each bin. `end_date` is only needed for one that's finished on a later day.

    bin,grade,crew,date,start,end,end_date
    101,premium,North,2027-03-01,07:00,08:00,

It exits with 1 for a wrong record, naming the file and line, 2 for a wrong option or an unreadable
file, 3 if output was lost, and 4 if the Python module failed.

## What's proved
- A bin's shares add up to its price, and each is less than a cent from its exact part by minutes.
  Finding who worked on the bin, and for how long, is only tested.
- No accepted timesheet has a picker in two shifts at once, and it keeps every shift that it was
  given. Matching different spellings of a name is only tested.
- A day's breaks get the fewest cents that meet both that day's piece rate and the guarantee. How
  many breaks are due is only tested.
- In every checking period, a picker's pay meets the guarantee for their work and breaks, and the
  top-up has no cent more than that takes.
- A top-up is worked out from all of that picker's days in its period, and from no others, so a good
  period can't offset a poor one. Adding shifts and shares up into days is only tested.
- Paying a period's shortfall brings it to at least the guarantee, and an overpaid period takes
  nothing off the total that's owed.

## What's only tested
Besides those jobs: reading the files, the older module and what's passed to it, the "Below
guarantee" column, gross totals, and printing. Payslips, comparisons and shortfalls are checked against a
minute-by-minute model on generated records, and on a season of 180,000 shifts and 180,000 bins,
which takes each command a few seconds. Python's amounts are checked on every call to be whole
cents, and not negative.
