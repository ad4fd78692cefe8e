// Tops each picker's pay up to the hourly guarantee, one checking period at a time.
import ./money { Earnings, HourlyRate, Money }
import ./periods { Calendar, Period }
import ./workdays { Workday }

// One picker's pay for one checking period.
pub type PeriodPay {
  pub readonly picker: Text,
  pub readonly period: Period,
  pub readonly rate: HourlyRate,
  pub readonly days: List<Workday>,
  pub readonly top_up: Earnings,
}
  // Nobody falls below the guarantee.
  claim meets_guarantee(cents_earned(@days) + @top_up.units, @days, @rate)

  // A top-up has no cent more than it needs.
  claim @top_up == 0 or not meets_guarantee(cents_earned(@days) + @top_up.units - 1, @days, @rate)

pub spec fn cents_earned(days: [Workday]) -> Int {
  days.sum(day => day.bin_pay.units) + days.sum(day => day.break_pay.units)
}

pub spec fn meets_guarantee(cents: Int, days: [Workday], rate: HourlyRate) -> Bool {
  cents * 60 >= rate.units * days.sum(day => day.worked + day.break_minutes)
}

// Pay in its three parts, from either calculation.
pub data Pay { bins: Money = 0, breaks: Money = 0, top_up: Money = 0 }

pub fn Pay.total(self) -> Money { @bins + @breaks + @top_up }

pub fn Pay.sum(parts: [Pay]) -> Pay {
  Pay {
    bins: parts.sum(pay => pay.bins),
    breaks: parts.sum(pay => pay.breaks),
    top_up: parts.sum(pay => pay.top_up),
  }
}

fn PeriodPay.new(picker: Str, period: Period, days: [Workday], rate: HourlyRate) -> PeriodPay {
  claim result.picker == picker and result.period == period
  claim identical(result.days, days) and result.rate == rate

  guaranteed: Money = money.wages(rate, days.sum(day => day.paid_minutes()))
  top_up = max(guaranteed - earned(days).total(), 0)
  PeriodPay { picker, period, rate, days: copy days, top_up }
}

fn earned(days: [Workday]) -> Pay {
  Pay {
    bins: Money.units(days.sum(day => day.bin_pay.units)),
    breaks: Money.units(days.sum(day => day.break_pay.units)),
  }
}

pub fn PeriodPay.due(self) -> Pay {
  claim meets_guarantee(result.total().units, @days, @rate)
  claim result.total().units == cents_earned(@days) + @top_up.units

  Pay { ..earned(@days), top_up: @top_up }
}

// Returns the pay for each picker and period that `days` has, in the same order.
pub fn by_period(days: [Workday], calendar: Calendar, rate: HourlyRate) -> List<PeriodPay> {
  // A period's top-up is worked out from all of that picker's days in it, and from no other day.
  // So a good period can't offset a poor one.
  claim every pay in result {
    pay.rate == rate
      and identical(
        pay.days,
        days.filter(day => (day.picker, calendar.period_of(day.date)) == (pay.picker, pay.period)),
      )
  }

  // No period is left unchecked, and none is paid twice.
  claim every day in days {
    any pay in result {
      pay.picker == day.picker and pay.period == calendar.period_of(day.date)
    }
  }

  claim every i in 0..result.size {
    every j in 0..i {
      result[i].picker != result[j].picker or result[i].period != result[j].period
    }
  }

  groups = days.group_by(day => (day.picker, calendar.period_of(day.date)))
  groups.entry_list().map(group => PeriodPay.new(group.key.0, group.key.1, group.value, rate))
}
