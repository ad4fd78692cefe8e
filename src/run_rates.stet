// The older calculation had one rate for a whole run, and knew nothing of pickers' own rates.
import time { Date }
import ./money { HourlyRate }
import ./periods { Calendar, Period }
import ./rates { Rates }
import ./timesheet { Shift }

// `calendar` has the real runs.
pub type RunRates { pub readonly calendar: Calendar, pub readonly by_run: Map<Period, HourlyRate> }

// Each run that was worked in has the general rate on the earliest date that anyone worked in it.
pub spec fn RunRates.follow(self, rates: Rates, shifts: [Shift]) -> Bool {
  (every shift in shifts { @by_run.has(@calendar.period_of(shift.date)) })
    and every run, rate in @by_run {
      any first in shifts {
        begins(first.date, run, shifts, @calendar) and rates.general(first.date) == rate
      }
    }
}

// The date is in the run, and nobody worked earlier in it.
spec fn begins(date: Date, run: Period, shifts: [Shift], calendar: Calendar) -> Bool {
  calendar.period_of(date) == run
    and every shift in shifts { calendar.period_of(shift.date) != run or date <= shift.date }
}

fn first_dates(shifts: [Shift], calendar: Calendar) -> Map<Period, Date> {
  claim every shift in shifts { result.has(calendar.period_of(shift.date)) }
  claim every run, date in result {
    begins(date, run, shifts, calendar) and any shift in shifts { shift.date == date }
  }

  var dates = Map<Period, Date>()
  for shift in shifts {
    edit first = dates.get_or_insert(calendar.period_of(shift.date), shift.date)
    if shift.date < first { first = shift.date }
  }

  dates
}

pub fn RunRates.new(rates: Rates, shifts: [Shift], calendar: Calendar) -> RunRates {
  proved require rates.cover(shifts)
  claim result.calendar == calendar and result.follow(rates, shifts)

  var by_run = Map<Period, HourlyRate>()
  for run, date in first_dates(shifts, calendar) {
    by_run[run] = rates.general(date) else panic("the rates cover every shift")
  }

  RunRates { calendar, by_run }
}

// The rate of the run that holds this period, in which someone has to have worked.
pub fn RunRates.during(self, period: Period) -> HourlyRate {
  @by_run[@calendar.period_of(Date.from_day_number(period.first))]
}

// A run, and each shorter period that's in it, has that run's rate.
pub proof fn period_has_its_runs_rate(rates: RunRates, calendar: Calendar, date: Date) {
  require calendar.start == rates.calendar.start
  require calendar.length.days <= rates.calendar.length.days
  require rates.by_run.has(rates.calendar.period_of(date))
  require date.year > 0  // The files can't have an earlier one.
  claim rates.during(calendar.period_of(date)) == rates.by_run[rates.calendar.period_of(date)]

  // The period begins no earlier than the first date that there is.
  prove calendar.period_of(date).first >= -719_528
}
