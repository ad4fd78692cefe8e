// What a picker earns in a day, from bins and from paid rest breaks.
import time { Date }
import ./bins { SharedBin }
import ./money { Earnings, HourlyRate, Money }
import ./spans { Minutes }
import ./timesheet { Shift, Timesheet }

const minutes_per_break = 10
const eight_hours = 480

// The Employment Relations Act's table of rest breaks, which starts again after each eight hours.
table breaks_within_eight_hours(minutes: Int) -> Int {
  0..=119   => 0
  120..=360 => 1
  else      => 2
}

// A day's length runs from the first start to the last finish.
fn break_minutes_for(day_length: Minutes) -> Minutes {
  breaks = 2 * (day_length / eight_hours) + breaks_within_eight_hours(day_length % eight_hours)
  breaks * minutes_per_break
}

// Pickers clock off for their breaks, so `worked` doesn't include `break_minutes`.
pub type Workday {
  pub readonly picker: Text,
  pub readonly date: Date,
  pub readonly worked: Minutes,
  pub readonly break_minutes: Minutes,
  pub readonly bin_pay: Earnings,
  pub readonly break_pay: Earnings,
}
  // A minute of rest pays at least what a minute of that day's picking did.
  claim @break_pay.units * @worked >= @bin_pay.units * @break_minutes

spec fn pays_for_breaks(cents: Int, day: Workday, rate: HourlyRate) -> Bool {
  cents * day.worked >= day.bin_pay.units * day.break_minutes
    and cents * 60 >= rate.units * day.break_minutes
}

pub fn Workday.new(
  picker: Str,
  date: Date,
  worked: Minutes,
  break_minutes: Minutes,
  bin_pay: Earnings,
  rate: HourlyRate,
) -> Workday {
  require worked > 0
  claim result.picker == picker and result.date == date and result.bin_pay == bin_pay
  claim result.worked == worked and result.break_minutes == break_minutes

  // Breaks get the fewest cents that meet both the piece rate and the guarantee.
  claim pays_for_breaks(result.break_pay.units, result, rate)
  claim not pays_for_breaks(result.break_pay.units - 1, result, rate)

  at_piece_rate = Money.units((bin_pay.units * break_minutes).ceil_div(worked))
  break_pay = max(at_piece_rate, money.wages(rate, break_minutes))
  Workday { picker, date, worked, break_minutes, bin_pay, break_pay }
}

pub fn Workday.paid_minutes(self) -> Int { @worked + @break_minutes }

// `shifts` are one picker's on one day, in order of time.
fn from_shifts(shifts: [Shift], bin_pay: Earnings, rate: HourlyRate) -> Workday {
  require not shifts.is_empty()

  first = shifts[0]
  day_length = shifts[shifts.size - 1].span.end - first.span.start
  worked = shifts.sum(shift => Int(shift.span.minutes()))
  Workday.new(first.picker, first.date, worked, break_minutes_for(day_length), bin_pay, rate)
}

// Returns every picker's days, in order of picker and then of date.
pub fn all(sheet: Timesheet, shared_bins: [SharedBin], rate: HourlyRate) -> List<Workday> {
  var bin_pay = Map<(Text, Date), Money>()
  for shared in shared_bins {
    for share in shared.shares {
      bin_pay.get_or_insert((share.work.picker, share.work.date), 0) += share.amount
    }
  }

  days = sheet.shifts.group_by(shift => (shift.picker, shift.date))
  days.map((day, shifts) => from_shifts(shifts, bin_pay.get(day) else 0, rate))
}
