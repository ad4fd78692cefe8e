// Sets each period's pay beside what the older calculation paid for it.
import glue
import ./bins { SharedBin }
import ./money { HourlyRate, Money }
import ./older { CrewTime, FullBin, Older, Paid }
import ./periods { Calendar, Period }
import ./timesheet { Timesheet }
import ./top_ups { Pay, PeriodPay }

pub data Comparison { now: PeriodPay, paid: Pay }

// This is negative if the older calculation paid more than was due.
pub spec fn Comparison.cents_missing(self) -> Int {
  top_ups.cents_earned(@now.days) + @now.top_up.units - @paid.cents()
}

pub fn Comparison.shortfall(self) -> Money {
  claim result.units == max(@cents_missing(), 0)

  // Once it's paid, the picker has had the guarantee for this period.
  claim top_ups.meets_guarantee(@paid.cents() + result.units, @now.days, @now.rate)

  max(@now.due().total() - @paid.total(), 0)
}

// The part of the shortfall that it takes just to reach the guarantee.
pub fn Comparison.below_guarantee(self) -> Money {
  claim 0 <= result.units <= max(@cents_missing(), 0)

  // It's enough, and a cent less wouldn't be.
  claim top_ups.meets_guarantee(@paid.cents() + result.units, @now.days, @now.rate)
  claim result == 0
    or not top_ups.meets_guarantee(@paid.cents() + result.units - 1, @now.days, @now.rate)

  guaranteed: Money = money.wages(@now.rate, @now.days.sum(day => day.paid_minutes()))
  max(guaranteed - @paid.total(), 0)
}

pub fn owed(compared: [Comparison]) -> Money {
  // A period that was overpaid takes nothing off what's owed for another.
  claim result.units == compared.sum(period => max(period.cents_missing(), 0))

  var total: Money = 0
  for period in compared { total += period.shortfall() }
  total
}

data PayRun { shifts: List<CrewTime> = [], bins: List<FullBin> = [] }

// The older module has one pay run for each checking period, and pays for a bin on the day when
// it's finished.
fn pay_runs(sheet: Timesheet, shared_bins: [SharedBin], calendar: Calendar) -> Map<Period, PayRun> {
  var runs = Map<Period, PayRun>()
  for shift in sheet.shifts {
    edit run = runs.get_or_insert(calendar.period_of(shift.date), PayRun {})
    day = shift.date.day_number()
    run.shifts.push(CrewTime {
      picker: shift.picker,
      crew: shift.crew,
      day,
      minutes: shift.span.minutes(),
    })
  }

  for shared in shared_bins {
    bin = shared.bin
    edit run = runs.get_or_insert(calendar.period_of(bin.last_day), PayRun {})
    run.bins.push(FullBin { grade: bin.grade, crew: bin.crew, day: bin.last_day.day_number() })
  }

  runs
}

pub fn with_older(
  pay: [PeriodPay],
  sheet: Timesheet,
  shared_bins: [SharedBin],
  calendar: Calendar,
  rate: HourlyRate,
) -> List<Comparison> {
  // Every period is compared once, in the same order.
  claim if succeeds { identical(result.map(compared => compared.now), pay) }

  var paid_by_period = Map<Period, Map<Text, Paid>>()
  for period, run in pay_runs(sheet, shared_bins, calendar) {
    paid_by_period[period] = Older.pay_run(run.shifts, run.bins, rate)
  }

  pay.map(now => {
    paid = paid_by_period[now.period].get(now.picker)
      else fail glue.LibraryError { message: "it has no pay for {now.picker} in {now.period}" }

    Comparison { now, paid: Pay { bins: paid.bins, breaks: paid.breaks, top_up: paid.top_up } }
  })
}
