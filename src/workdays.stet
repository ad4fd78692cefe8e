// What a picker earns in a day, from bins and from paid rest breaks.
part proofs/workdays

import time { Date }
import ./bins { Share, SharedBin }
import ./breaks
import ./money { Earnings, HourlyRate, Money }
import ./proofs/sums
import ./rates { Rates }
import ./spans { Minutes }
import ./timesheet { PickerDay, Shift, Timesheet }

// Pickers clock off for their breaks, so `worked` doesn't include `break_minutes`.
pub type Workday {
  pub readonly picker: Text,
  pub readonly date: Date,
  pub readonly rate: HourlyRate,  // the picker's guarantee on this date
  pub readonly worked: Minutes,
  pub readonly break_minutes: Minutes,
  pub readonly bin_pay: Earnings,
  pub readonly break_pay: Earnings,
}
  // A minute of rest pays at least what a minute of that day's picking did.
  claim @break_pay.units * @worked >= @bin_pay.units * @break_minutes

spec fn pays_for_breaks(cents: Int, day: Workday) -> Bool {
  cents * day.worked >= day.bin_pay.units * day.break_minutes
    and cents * 60 >= day.rate.units * day.break_minutes
}

pub fn Workday.new(
  picker: Str,
  date: Date,
  worked: Minutes,
  break_minutes: Minutes,
  bin_pay: Earnings,
  rate: HourlyRate,
) -> Workday {
  require worked > 0
  claim result.picker == picker and result.date == date and result.bin_pay == bin_pay
  claim result.worked == worked and result.break_minutes == break_minutes and result.rate == rate

  // Breaks get the fewest cents that meet both the piece rate and the guarantee.
  claim pays_for_breaks(result.break_pay.units, result)
  claim not pays_for_breaks(result.break_pay.units - 1, result)

  at_piece_rate = Money.units((bin_pay.units * break_minutes).ceil_div(worked))
  break_pay = max(at_piece_rate, money.wages(rate, break_minutes))
  Workday { picker, date, rate, worked, break_minutes, bin_pay, break_pay }
}

pub fn Workday.paid_minutes(self) -> Int { @worked + @break_minutes }

// The day has every minute of these shifts, and the fewest cents that pay for its breaks.
pub spec fn Workday.is_made_of(self, shifts: [Shift]) -> Bool {
  shifts.size > 0
    and @worked == timesheet.minutes_in(shifts)
    and pays_for_breaks(@break_pay.units, self)
    and not pays_for_breaks(@break_pay.units - 1, self)
}

// `shifts` are one picker's on one day.
fn from_shifts(
  shifts: [Shift],
  break_minutes: Minutes,
  bin_pay: Earnings,
  rates: Rates,
) -> Workday {
  require not shifts.is_empty()
  claim result.picker == shifts[0].picker and result.date == shifts[0].date
  claim result.break_minutes == break_minutes and result.bin_pay == bin_pay
  claim result.is_made_of(shifts)
  claim rates.is_guarantee(result.rate, result.picker, result.date)

  worked = shifts.sum(shift => Int(shift.span.minutes()))
  rate = rates.guarantee(shifts[0].picker, shifts[0].date) else panic("the rates cover every shift")
  Workday.new(shifts[0].picker, shifts[0].date, worked, break_minutes, bin_pay, rate)
}

fn shifts_by_day(sheet: Timesheet) -> Map<PickerDay, List<Shift>> {
  sheet.shifts.group_by(shift => (shift.picker, shift.date))
}

spec fn cents_for(day: PickerDay, shares: [Share]) -> Int {
  shares.sum(share => if (share.work.picker, share.work.date) == day {
    share.amount.units
  } else {
    0
  })
}

spec fn cents_from_bins(day: PickerDay, shared_bins: [SharedBin]) -> Int {
  shared_bins.sum(shared => cents_for(day, shared.shares))
}

fn bin_pay_by_day(shared_bins: [SharedBin]) -> Map<PickerDay, Money> {
  claim every day: PickerDay {
    (result.get(day) else 0).units == cents_from_bins(day, shared_bins)
  }

  var bin_pay = Map<PickerDay, Money>()
  for bins_done, shared in shared_bins {
    for done, share in shared.shares {
      invariant every day: PickerDay {
        (bin_pay.get(day) else 0).units
          == cents_from_bins(day, shared_bins[..bins_done]) + cents_for(day, shared.shares[..done])
      }

      bin_pay.get_or_insert((share.work.picker, share.work.date), 0) += share.amount
    }
  }

  bin_pay
}

spec fn has_each_day_once(days: [Workday], shifts: [Shift]) -> Bool {
  (every shift in shifts {
    any day in days { day.picker == shift.picker and day.date == shift.date }
  }) and has_no_day_twice(days)
}

spec fn has_no_day_twice(days: [Workday]) -> Bool {
  every i in 0..days.size {
    every j in 0..i {
      days[i].picker != days[j].picker or days[i].date != days[j].date
    }
  }
}

// The day has all of that picker's shifts, breaks and shares on its date, and no others. Its rate
// is their guarantee for that date.
pub spec fn Workday.follows(self, shifts: [Shift], shared_bins: [SharedBin], rates: Rates) -> Bool {
  @is_made_of(shifts.filter(shift => (shift.picker, shift.date) == (@picker, @date)))
    and rates.is_guarantee(@rate, @picker, @date)
    and @break_minutes == breaks.rest_on((@picker, @date), shifts, shifts.size)
    and @bin_pay.units == cents_from_bins((@picker, @date), shared_bins)
}

pub spec fn rest_for(picker: Str, days: [Workday]) -> Int {
  days.sum(day => if day.picker == picker { day.break_minutes } else { 0 })
}

// Returns every picker's days, in order of picker and then of date.
pub fn all(sheet: Timesheet, shared_bins: [SharedBin], rates: Rates) -> List<Workday> {
  // A share from some other timesheet might have no day to be paid on.
  proved require every shared in shared_bins { shared.follows(sheet.shifts) }
  proved require rates.cover(sheet.shifts)
  claim has_each_day_once(result, sheet.shifts)
  claim every day in result { day.follows(sheet.shifts, shared_bins, rates) }

  // Their order comes from the timesheet alone.
  claim result.map(day => (day.picker, day.date)) == shifts_by_day(sheet).keys()

  // No cent of a bin, and no minute of a shift, is lost or counted twice.
  claim result.sum(day => day.bin_pay.units)
      == shared_bins.sum(shared => shared.bin.price.units) by {
    bins_are_paid_out(result, shared_bins, sheet.shifts)
  }

  claim result.sum(day => day.worked) == timesheet.minutes_in(sheet.shifts) by {
    prove every day in result { day.follows(sheet.shifts, shared_bins, rates) }
    shifts_are_counted(result, sheet.shifts, _ => true)
  }

  // Every break that a stretch of work earns is paid once, wherever midnight falls.
  claim every picker: Text {
    rest_for(picker, result) == breaks.rest_earned(picker, sheet.shifts)
  } by {
    breaks.days_have_each_break(
      picker,
      result,
      day => (day.picker, day.date),
      day => day.break_minutes,
      sheet.shifts,
    )
  }

  bin_pay = bin_pay_by_day(shared_bins)
  rest = breaks.rest_by_day(sheet)
  days = shifts_by_day(sheet)

  // Each day is named by its first shift, and has all of that picker's shifts on that date.
  prove every day, shifts in days {
    (shifts[0].picker, shifts[0].date) == day
      and identical(shifts, sheet.shifts.filter(shift => (shift.picker, shift.date) == day))
  }

  days.map((day, shifts) => from_shifts(shifts, rest[day], bin_pay.get(day) else 0, rates))
}
