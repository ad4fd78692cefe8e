// Tops each picker's pay up to the hourly guarantee, one checking period at a time.
part proofs/top_ups

import ./bins { SharedBin }
import ./breaks
import ./money { Earnings, Money }
import ./pay { Pay }
import ./periods { Calendar, Period }
import ./proofs/sums
import ./rates { Rates }
import ./timesheet { Timesheet }
import ./workdays { Workday }

// One picker's pay for one checking period.
pub type PeriodPay {
  pub readonly picker: Text,
  pub readonly period: Period,
  pub readonly days: List<Workday>,
  pub readonly top_up: Earnings,
}
  // Nobody falls below the guarantee.
  claim meets_guarantee(cents_earned(@days) + @top_up.units, @days)

  // A top-up has no cent more than it needs.
  claim @top_up == 0 or not meets_guarantee(cents_earned(@days) + @top_up.units - 1, @days)

pub spec fn cents_earned(days: [Workday]) -> Int {
  days.sum(day => day.bin_pay.units) + days.sum(day => day.break_pay.units)
}

pub spec fn meets_guarantee(cents: Int, days: [Workday]) -> Bool {
  cents * 60 >= days.sum(day => day.rate.units * (day.worked + day.break_minutes))
}

// Each day's work and rest at that day's guarantee, added up exactly and then rounded up once.
pub fn guaranteed(days: [Workday]) -> Money {
  claim meets_guarantee(result.units, days) and not meets_guarantee(result.units - 1, days)

  Money.units(days.sum(day => day.rate.units * day.paid_minutes()).ceil_div(60))
}

fn PeriodPay.new(picker: Str, period: Period, days: [Workday]) -> PeriodPay {
  claim result.picker == picker and result.period == period
  claim identical(result.days, days)

  top_up = max(guaranteed(days) - earned(days).total(), 0)
  PeriodPay { picker, period, days: copy days, top_up }
}

fn earned(days: [Workday]) -> Pay {
  Pay {
    bins: Money.units(days.sum(day => day.bin_pay.units)),
    breaks: Money.units(days.sum(day => day.break_pay.units)),
  }
}

pub fn PeriodPay.due(self) -> Pay {
  claim meets_guarantee(result.cents(), @days)
  claim result.bins.units == @days.sum(day => day.bin_pay.units) and result.top_up == @top_up
  claim result.cents() == cents_earned(@days) + @top_up.units

  Pay { ..earned(@days), top_up: @top_up }
}

pub fn due_for(periods: [PeriodPay]) -> Pay { Pay.sum(periods.map(period => period.due())) }

pub spec fn has_no_period_twice(pay: [PeriodPay]) -> Bool {
  every i in 0..pay.size {
    every j in 0..i {
      pay[i].picker != pay[j].picker or pay[i].period != pay[j].period
    }
  }
}

pub spec fn cents_from_bins(pay: [PeriodPay]) -> Int {
  pay.sum(period => period.days.sum(day => day.bin_pay.units))
}

// Returns the pay for each picker and period that `days` has, in the same order.
fn by_period(days: [Workday], calendar: Calendar) -> List<PeriodPay> {
  // A period's top-up is worked out from all of that picker's days in it, and from no other day.
  // So a good period can't offset a poor one.
  claim every pay in result {
    identical(
      pay.days,
      days.filter(day => (day.picker, calendar.period_of(day.date)) == (pay.picker, pay.period)),
    )
  }

  // No period is left unchecked, and none is paid twice.
  claim every day in days {
    any pay in result {
      pay.picker == day.picker and pay.period == calendar.period_of(day.date)
    }
  }

  claim has_no_period_twice(result)
  claim cents_from_bins(result) == days.sum(day => day.bin_pay.units) by {
    sums.by_key(
      result,
      pay => (pay.picker, pay.period),
      pay => pay.days.sum(day => day.bin_pay.units),
      days,
      day => (day.picker, calendar.period_of(day.date)),
      day => day.bin_pay.units,
    )
  }

  claim every picker: Text {
    result.sum(pay => workdays.rest_for(picker, pay.days)) == workdays.rest_for(picker, days)
  } by {
    periods_have_each_break(picker, result, days, calendar)
  }

  groups = days.group_by(day => (day.picker, calendar.period_of(day.date)))
  groups.entry_list().map(group => PeriodPay.new(group.key.0, group.key.1, group.value))
}

// Returns everyone's pay, in order of picker and then of period.
pub fn from_records(
  sheet: Timesheet,
  shared_bins: [SharedBin],
  calendar: Calendar,
  rates: Rates,
) -> List<PeriodPay> {
  proved require every shared in shared_bins { shared.follows(sheet.shifts) }
  proved require rates.cover(sheet.shifts)

  // Every shift is in one of its picker's periods.
  claim every shift in sheet.shifts {
    any pay in result {
      pay.picker == shift.picker and pay.period == calendar.period_of(shift.date)
    }
  }

  claim has_no_period_twice(result)

  // The guarantee is met for every minute that the timesheet has in the period.
  claim every pay in result {
    pay.days.sum(day => day.worked) == timesheet.minutes_in(
      sheet.shifts.filter(
        shift => (shift.picker, calendar.period_of(shift.date)) == (pay.picker, pay.period)
      )
    )
  }

  // A period has only its own days, each with its own shares, breaks and guarantee.
  claim every pay in result {
    every day in pay.days {
      day.picker == pay.picker
        and calendar.period_of(day.date) == pay.period
        and day.follows(sheet.shifts, shared_bins, rates)
    }
  }

  // It has all of them, in order.
  claim every pay in result {
    identical(
      pay.days,
      workdays.all(sheet, shared_bins, rates)
        .filter(day => (day.picker, calendar.period_of(day.date)) == (pay.picker, pay.period)),
    )
  }

  // Every break that a picker's stretches earn is in their pay, once.
  claim every picker: Text {
    result.sum(pay => workdays.rest_for(picker, pay.days))
      == breaks.rest_earned(picker, sheet.shifts)
  }

  // Between them, the pickers get the price of all the bins.
  claim cents_from_bins(result) == shared_bins.sum(shared => shared.bin.price.units)

  days = workdays.all(sheet, shared_bins, rates)
  all_pay = by_period(days, calendar)
  prove every pay in all_pay {
    pay.days.sum(day => day.worked) == timesheet.minutes_in(
      sheet.shifts.filter(
        shift => (shift.picker, calendar.period_of(shift.date)) == (pay.picker, pay.period)
      )
    )
  } by {
    workdays.shifts_are_counted(
      days,
      sheet.shifts,
      day => (day.0, calendar.period_of(day.1)) == (pay.picker, pay.period),
    )
  }

  all_pay
}
