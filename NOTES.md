# Notes

## Open questions about the spec
None.

## Rules that must always hold
1. The shares of a bin add up to its price, to the cent.
2. My share of a bin follows the minutes that I worked on it.
3. I'm never counted in two crews at once, and none of my minutes counts twice.
4. My rest breaks are paid, at no less than I earn while I pick.
5. In every checking period, my pay covers each minute of my work and rest at my guarantee for that
   minute's date, which is never less than the general rate.
6. A good period never offsets a poor one, in my top-ups or in my past shortfalls.
7. A bin's price is the one that the older module gives its grade.
8. What I'm taken to have been paid, over all my periods, is exactly what the older runs paid me,
   however often the guarantee is checked.
9. Every break that a stretch of my work earns is paid once, wherever midnight falls.
10. My pay for a period never depends on another picker's own rate, or on a rate that starts after
    that period.
11. With `--cash`, my total for each period can be paid in ten-cent coins, and is less than ten cents
    from my total without it.
12. My bins, breaks, top-up and rounding add up to my total, in each period and in my gross pay.
13. A file without its `picker` or `end_date` column is never paid from while something in it is
    ignored.
14. Blank rows never change my pay.
15. However my name is capitalized, I'm one picker.

## Other rules
- A picker's stretch of work runs from a start to a finish, across crews, shorter gaps and midnight.
  A gap of two hours or more ends it. It earns a rest break with its 120th minute and its 361st, and
  again eight hours after each.
- A break belongs to the date of the minute that earns it, even if that minute is in a gap. It's ten
  minutes, paid at the picker's piece rate or their guarantee for that date, whichever is higher.
- Breaks that are due are paid whether or not they were taken, and count toward the hours that are
  guaranteed. Other gaps are unpaid.
- Break pay rounds up to the cent for each date. A period's guarantee is added up exactly, each
  date's work and rest at that date's guarantee, and rounds up once. A change of rate doesn't split
  a period.
- A payslip gives the guarantee on the picker's first date worked, and then each date worked whose
  guarantee differs from that of the date worked before it.
- With `--cash`, each picker's total for each period is rounded by itself to the nearest ten cents,
  and five cents goes up. If that would be below the period's guarantee, it's rounded up, whether or
  not it has a top-up. Gross pay adds up the rounded periods, and isn't rounded again.
- A bin's odd cents go to the shares that lost most by rounding. Ties go to the earlier day, and
  then by name as it's printed, with A to Z before a to z.
- A bin that's left overnight pays on each day that it was worked on. The older calculation pays it
  all on the day when it's finished.
- Headings are matched as names are, and a space counts as an underscore. Several may be blank. A
  file with nothing in it is refused at line 1.
- A crew may fill several bins at once, and each is shared by itself.
- A bin is refused if its ticket is listed twice, its grade has no price, or nobody in its crew
  worked on it on its first day or its last. One wrong record stops the whole run.
- A grade's price is only checked if a bin has that grade. The pay that the older module works out
  has to come to whole cents, but unlike a price it may be a float, such as 299.0.
- Times are New Zealand clock times, and minutes are those that really passed. A time that the
  clocks skipped or showed twice is refused.
- A shift ends by 24:00, so night work takes two rows and is paid on two dates. Years run from 1 to
  9998.
- Names of pickers and crews, and tickets, ignore case, extra spaces, invisible characters and the
  shape of an apostrophe or a hyphen. I, i, İ and ı are one letter. Macrons and other accents count,
  even in capitals, so Hemi and Hēmi are two people. The timesheet's first spelling is printed.
- A cell with nothing visible in it is blank. Any other cell that's read is refused if it has a
  control character or a mark for the direction of text.
- A note may have several lines, but is refused if it looks like a row that stray quote marks have
  swallowed.
- A row of the rates file is refused if its date or rate is bad or blank, or if an earlier row has
  the same date and picker, or the same date and is general too, even if their rates agree.
- A shift is refused if its date has no general rate yet, even if its picker has their own. The
  timesheet's first such line is given.
- A picker who has a rate but no shifts is named once on standard error, and the run goes on.
- The shifts and bins are the whole pay run, at one set of prices. A period that they cover only in
  part is checked on that part, and a stretch of work has only the shifts that they list.
- The older calculation is run once for each `--older-period`, and its answers are taken to be what
  was paid. A checking period that holds whole runs was paid their sum.
- An older run has one rate for all its pickers: the general rate on the earliest date that anyone
  worked in it.
- A run that holds several checking periods is divided among them, for each picker. Each gets the
  bins and breaks that a run of its own would have paid, at the real run's rate. The rest goes to
  them in date order, each taking no more than the top-up of a run of its own. The last one worked
  in takes any cents left. If a run paid less than those bins and breaks, that's a failure of the
  older module.
- A shortfall is a period's whole pay under the new rules, less its whole pay under the older ones.
  "Below guarantee" is the part of it that's needed just to reach the guarantee. `compare` shows
  net changes, which aren't what's owed.
