// Sets each period's pay beside what the older calculation paid for it.
import glue
import ./bins { Bin, SharedBin }
import ./money { HourlyRate, Money }
import ./older { CrewTime, FullBin, Older, Paid }
import ./periods { Calendar, Period }
import ./timesheet { Shift, Timesheet }
import ./top_ups { Pay, PeriodPay }

pub data Comparison { now: PeriodPay, paid: Pay }

// This is negative if the older calculation paid more than was due.
pub spec fn Comparison.cents_missing(self) -> Int {
  top_ups.cents_earned(@now.days) + @now.top_up.units - @paid.cents()
}

pub fn Comparison.shortfall(self) -> Money {
  claim result.units == max(@cents_missing(), 0)

  // Once it's paid, the picker has had the guarantee for this period.
  claim top_ups.meets_guarantee(@paid.cents() + result.units, @now.days, @now.rate)

  max(@now.due().total() - @paid.total(), 0)
}

// The part of the shortfall that it takes just to reach the guarantee.
pub fn Comparison.below_guarantee(self) -> Money {
  claim 0 <= result.units <= max(@cents_missing(), 0)

  // It's enough, and a cent less wouldn't be.
  claim top_ups.meets_guarantee(@paid.cents() + result.units, @now.days, @now.rate)
  claim result == 0
    or not top_ups.meets_guarantee(@paid.cents() + result.units - 1, @now.days, @now.rate)

  guaranteed: Money = money.wages(@now.rate, @now.days.sum(day => day.paid_minutes()))
  max(guaranteed - @paid.total(), 0)
}

pub fn owed(compared: [Comparison]) -> Money {
  // A period that was overpaid takes nothing off what's owed for another.
  claim result.units == compared.sum(period => max(period.cents_missing(), 0))

  var total: Money = 0
  for period in compared { total += period.shortfall() }
  total
}

data PayRun { shifts: List<CrewTime> = [], bins: List<FullBin> = [] }

fn crew_time(shift: Shift) -> CrewTime {
  CrewTime {
    picker: shift.picker,
    crew: shift.crew,
    day: shift.date.day_number(),
    minutes: shift.span.minutes(),
  }
}

// The older module pays for a bin on the day when it's finished.
fn full_bin(bin: Bin) -> FullBin {
  FullBin { grade: bin.grade, crew: bin.crew, day: bin.last_day.day_number() }
}

spec fn shifts_in(period: Period, shifts: [Shift], calendar: Calendar) -> List<CrewTime> {
  shifts.filter(shift => calendar.period_of(shift.date) == period).map(shift => crew_time(shift))
}

spec fn bins_in(period: Period, shared_bins: [SharedBin], calendar: Calendar) -> List<FullBin> {
  shared_bins
    .filter(shared => calendar.period_of(shared.bin.last_day) == period)
    .map(shared => full_bin(shared.bin))
}

// The older module has one pay run for each checking period.
fn pay_runs(sheet: Timesheet, shared_bins: [SharedBin], calendar: Calendar) -> Map<Period, PayRun> {
  claim every period, run in result {
    run.shifts == shifts_in(period, sheet.shifts, calendar)
      and run.bins == bins_in(period, shared_bins, calendar)
  }

  var runs = Map<Period, PayRun>()
  for done, shift in sheet.shifts {
    invariant every period: Period {
      run = runs.get(period) else PayRun {}
      run.shifts == shifts_in(period, sheet.shifts[..done], calendar) and run.bins.is_empty()
    }

    runs.get_or_insert(calendar.period_of(shift.date), PayRun {}).shifts.push(crew_time(shift))
  }

  for done, shared in shared_bins {
    invariant every period: Period {
      run = runs.get(period) else PayRun {}
      run.shifts == shifts_in(period, sheet.shifts, calendar)
        and run.bins == bins_in(period, shared_bins[..done], calendar)
    }

    bin = shared.bin
    runs.get_or_insert(calendar.period_of(bin.last_day), PayRun {}).bins.push(full_bin(bin))
  }

  runs
}

pub fn with_older(
  pay: [PeriodPay],
  sheet: Timesheet,
  shared_bins: [SharedBin],
  calendar: Calendar,
  rate: HourlyRate,
) -> List<Comparison> {
  // Both calculations have to use the same guarantee.
  proved require every now in pay { now.rate == rate }

  // Every period is compared once, in the same order.
  claim if succeeds { identical(result.map(compared => compared.now), pay) }

  // What was paid is the older module's answer for that picker, given just that period's records.
  claim if succeeds {
    every compared in result {
      any Older.pay_run(shifts, full_bins, asked_rate) returned answer {
        shifts == shifts_in(compared.now.period, sheet.shifts, calendar)
          and full_bins == bins_in(compared.now.period, shared_bins, calendar)
          and asked_rate == rate
          and answer.get(compared.now.picker) is some(paid)
          and compared.paid == Pay { bins: paid.bins, breaks: paid.breaks, top_up: paid.top_up }
      }
    }
  }

  var paid_by_period = Map<Period, Map<Text, Paid>>()
  for period, run in pay_runs(sheet, shared_bins, calendar) {
    invariant every asked, kept in paid_by_period {
      any Older.pay_run(shifts, full_bins, asked_rate) returned answer {
        shifts == shifts_in(asked, sheet.shifts, calendar)
          and full_bins == bins_in(asked, shared_bins, calendar)
          and asked_rate == rate
          and identical(answer, kept)
      }
    }

    paid_by_period[period] = Older.pay_run(run.shifts, run.bins, rate)
  }

  pay.map(now => {
    paid = paid_by_period[now.period].get(now.picker)
      else fail glue.LibraryError { message: "it has no pay for {now.picker} in {now.period}" }

    Comparison { now, paid: Pay { bins: paid.bins, breaks: paid.breaks, top_up: paid.top_up } }
  })
}
