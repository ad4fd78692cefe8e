# Notes

## Open questions about the spec
- **What did the older calculation pay for breaks and top-ups?** The spec compares them, but gives
  only its prices by grade and its equal split. We gave it simple rules of its own, which are at the
  top of legacy/orchard_pay.py, and made up its grades and prices. Every past shortfall depends on
  them, so check them against what the orchard really paid.
- **How long is a checking period?** The user chooses a day, a week or a fortnight. The default is a
  day, since that never pays less than the others.
- **Which breaks are paid, and at what rate?** We took the ten-minute rest breaks of the Employment
  Relations Act, and pay them at the picker's piece rate for the day, or at the guarantee if that's
  higher. Nobody has checked this against the law or the pickers' agreements.

## Rules that must always hold
1. The shares of a bin add up to its price, to the cent.
2. My share of a bin follows the minutes that I worked on it.
3. I'm never counted in two crews at once, and none of my minutes counts twice.
4. My rest breaks are paid, at no less than I earn while I pick.
5. I never get less than the hourly guarantee in any checking period.
6. A good period never offsets a poor one, in my top-ups or in my past shortfalls.
7. A bin's price is the one that the older module gives its grade.
