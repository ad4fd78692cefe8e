// A picker's pay for a period never depends on another picker's own rate, or on a rate that starts
// after that period.
import time
import ../bins { SharedBin }
import ../periods { Calendar, Period }
import ../rates { Rates, Row }
import ../timesheet { Shift, Timesheet }
import ../top_ups { PeriodPay }
import ../workdays { Workday }

// `b` has each row of `a` that's general or this picker's own, and that starts by the period's end.
spec fn keeps_rows(a: Rates, b: Rates, picker: Str, period: Period) -> Bool {
  every row in a.rows {
    if row.is_for(picker) and time.epoch_day(row.from) <= period.last { b.rows.has(row) }
  }
}

// Any other rows may be added, changed or taken away.
spec fn agree(a: Rates, b: Rates, picker: Str, period: Period) -> Bool {
  keeps_rows(a, b, picker, period) and keeps_rows(b, a, picker, period)
}

// `by_a` and `by_b` are one picker's pay for one period, worked out by each set of rates.
pub proof fn other_rates_change_no_pay(
  sheet: Timesheet,
  shared_bins: [SharedBin],
  calendar: Calendar,
  a: Rates,
  b: Rates,
  by_a: PeriodPay,
  by_b: PeriodPay,
) {
  require every shared in shared_bins { shared.follows(sheet.shifts) }
  require a.cover(sheet.shifts), b.cover(sheet.shifts)
  require top_ups.from_records(sheet, shared_bins, calendar, a).has(by_a)
  require top_ups.from_records(sheet, shared_bins, calendar, b).has(by_b)
  require by_a.picker == by_b.picker, by_a.period == by_b.period
  require agree(a, b, by_a.picker, by_a.period)
  claim by_a == by_b

  days_a = workdays.all(sheet, shared_bins, a)
  days_b = workdays.all(sheet, shared_bins, b)
  prove every at, day in days_a {
    day.picker == days_b[at].picker and day.date == days_b[at].date
  }

  prove every at, day in days_a {
    if (day.picker, calendar.period_of(day.date)) == (by_a.picker, by_a.period) {
      day == days_b[at]
    }
  } by {
    same_guarantee(a, b, day, days_b[at], by_a.period)
    same_day(a, b, day, days_b[at], sheet.shifts, shared_bins)
  }

  same_choice(
    days_a,
    days_b,
    day => (day.picker, calendar.period_of(day.date)) == (by_a.picker, by_a.period),
  )
}

proof fn same_guarantee(a: Rates, b: Rates, by_a: Workday, by_b: Workday, period: Period) {
  require agree(a, b, by_a.picker, period), period.has(by_a.date)
  require a.is_guarantee(by_a.rate, by_a.picker, by_a.date)
  require b.is_guarantee(by_b.rate, by_a.picker, by_a.date)
  claim by_a.rate == by_b.rate
}

proof fn same_day(
  a: Rates,
  b: Rates,
  by_a: Workday,
  by_b: Workday,
  shifts: [Shift],
  shared_bins: [SharedBin],
) {
  require by_a.follows(shifts, shared_bins, a), by_b.follows(shifts, shared_bins, b)
  require by_a.picker == by_b.picker, by_a.date == by_b.date, by_a.rate == by_b.rate
  claim by_a == by_b
}

proof fn same_choice<T: Exact>(a: [T], b: [T], is_chosen: fn(T) -> Bool) {
  require a.size == b.size
  require every at in 0..a.size {
    if is_chosen(a[at]) or is_chosen(b[at]) { identical(a[at], b[at]) }
  }

  decreases a.size
  claim identical(a.filter(is_chosen), b.filter(is_chosen))

  if a.size > 0 { same_choice(a[..a.size - 1], b[..b.size - 1], is_chosen) }
}
