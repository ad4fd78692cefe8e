# Notes

## Open questions about the spec
None.

## Rules that must always hold
1. The shares of a bin add up to its price, to the cent.
2. My share of a bin follows the minutes that I worked on it.
3. However my name is capitalized, I'm one picker. I'm never counted in two crews at once, and none
   of my minutes counts twice.
4. Every rest break that a stretch of my work earns is paid once, wherever midnight falls, at no less
   than I earn while I pick.
5. In every checking period, my pay covers each minute of my work and rest at my guarantee for that
   minute's date, which is never less than the general rate.
6. A good period never offsets a poor one, in my top-ups or in my past shortfalls.
7. A bin's price is the one that the older module gives its grade.
8. What I'm taken to have been paid, over all my periods, is exactly what the older runs paid me,
   however often the guarantee is checked.
9. My pay for a period never depends on another picker's own rate, or on a rate that starts after
   that period.
10. With `--cash`, my total for each period can be paid in ten-cent coins, and is less than ten cents
    from my total without it.
11. My bins, breaks, top-up and rounding add up to my total, in each period and in my gross pay.
12. A file without its `picker` or `end_date` column is never paid from while something in it is
    ignored.
13. Blank rows never change my pay.

## Other rules

### Pay
- A stretch of work runs across crews, and its length includes its gaps. It earns a rest break with
  its 120th minute and its 361st, and again eight hours after each. A break belongs to the date of
  the minute that earns it, even if that minute is in a gap.
- Breaks that are due are paid whether or not they were taken. Other gaps are unpaid.
- A period's guarantee is added up exactly over its dates, even if the rate changes, and rounds up
  once. A period that the files cover only in part is checked on that part.
- A payslip gives the guarantee on the picker's first date worked, and then each date worked whose
  guarantee differs from that of the date worked before it.
- A crew may fill several bins at once, and each is shared by itself.
- A bin's odd cents go to the shares that lost most by rounding. Ties go to the earlier day, and
  then by name as it's printed, with A to Z before a to z.
- The older calculation pays all of an overnight bin on the day when it's finished.
- A grade's price is only checked if a bin has that grade. The pay that the older module works out,
  unlike a price, may be a float that comes to whole cents, such as 299.0.

### Files
- Names of pickers and crews, tickets and headings ignore case, extra spaces, invisible characters
  and the shape of an apostrophe or a hyphen. I, i, İ and ı are one letter. Macrons and other accents
  count, even in capitals, so Hemi and Hēmi are two people. The timesheet's first spelling is printed.
- In a heading, a space counts as an underscore. Several headings may be blank. A file with nothing
  in it is refused at line 1.
- A cell with nothing visible in it is blank. Any other cell that's read is refused if it has a
  control character or a mark for the direction of text.
- A note may have several lines, but is refused if it looks like a row that stray quote marks have
  swallowed.
- Minutes are those that really passed, and a time that the clocks skipped or showed twice is
  refused. Years run from 1 to 9998.
- A bin is refused if its grade has no price.
- A row of the rates file is refused if its date or rate is bad or blank, or if an earlier row has
  the same date and picker, or the same date and is general too, even if their rates agree.
- If several shifts have no general rate yet, the timesheet's first such line is given.
