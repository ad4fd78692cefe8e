// What the older calculation paid, in its own runs and in the checking periods.
import glue
import time { Date }
import ./bins { Bin, SharedBin }
import ./money { Money }
import ./older { CrewTime, FullBin, Older, Paid }
import ./pay { Pay }
import ./periods { Calendar, Period }
import ./run_rates { RunRates }
import ./timesheet { Shift, Timesheet }

// What a picker was paid for a run, or for part of one. `date` is the first day of it that they
// worked.
pub data Payment { picker: Text, date: Date, pay: Pay }

// The older calculation, run once for each of a calendar's periods.
pub type Runs {
  pub readonly calendar: Calendar,
  pub readonly rates: RunRates,
  pub readonly payments: List<Payment>,
}

pub spec fn cents_for(picker: Str, payments: [Payment]) -> Int {
  payments.sum(payment => if payment.picker == picker { payment.pay.cents() } else { 0 })
}

// Each payment is for a day that its picker worked.
pub spec fn are_for_work(payments: [Payment], shifts: [Shift]) -> Bool {
  every payment in payments {
    any shift in shifts {
      shift.picker == payment.picker and shift.date == payment.date
    }
  }
}

data PayRun { shifts: List<CrewTime> = [], bins: List<FullBin> = [] }

fn crew_time(shift: Shift) -> CrewTime {
  CrewTime {
    picker: shift.picker,
    crew: shift.crew,
    day: shift.date.day_number(),
    minutes: shift.span.minutes(),
  }
}

// The older module pays for a bin on the day when it's finished.
fn full_bin(bin: Bin) -> FullBin {
  FullBin { grade: bin.grade, crew: bin.crew, day: bin.last_day.day_number() }
}

spec fn shifts_in(period: Period, shifts: [Shift], calendar: Calendar) -> List<CrewTime> {
  shifts.filter(shift => calendar.period_of(shift.date) == period).map(shift => crew_time(shift))
}

spec fn bins_in(period: Period, shared_bins: [SharedBin], calendar: Calendar) -> List<FullBin> {
  shared_bins
    .filter(shared => calendar.period_of(shared.bin.last_day) == period)
    .map(shared => full_bin(shared.bin))
}

// The records for one pay run in each of the calendar's periods.
fn pay_runs(sheet: Timesheet, shared_bins: [SharedBin], calendar: Calendar) -> Map<Period, PayRun> {
  claim every shift in sheet.shifts { result.has(calendar.period_of(shift.date)) }
  claim every period, run in result {
    run.shifts == shifts_in(period, sheet.shifts, calendar)
      and run.bins == bins_in(period, shared_bins, calendar)
  }

  var runs = Map<Period, PayRun>()
  for done, shift in sheet.shifts {
    invariant every period: Period {
      run = runs.get(period) else PayRun {}
      run.shifts == shifts_in(period, sheet.shifts[..done], calendar) and run.bins.is_empty()
    }

    runs.get_or_insert(calendar.period_of(shift.date), PayRun {}).shifts.push(crew_time(shift))
  }

  for done, shared in shared_bins {
    invariant every period: Period {
      run = runs.get(period) else PayRun {}
      run.shifts == shifts_in(period, sheet.shifts, calendar)
        and run.bins == bins_in(period, shared_bins[..done], calendar)
    }

    bin = shared.bin
    runs.get_or_insert(calendar.period_of(bin.last_day), PayRun {}).bins.push(full_bin(bin))
  }

  runs
}

// Its payments are in order of picker and then of date.
pub fn Runs.new(
  sheet: Timesheet,
  shared_bins: [SharedBin],
  calendar: Calendar,
  rates: RunRates,
) -> Runs {
  claim if succeeds {
    result.calendar == calendar and identical(result.rates, rates)
  }

  // A picker has one payment for each run that they worked in, and no others.
  claim if succeeds { are_for_work(result.payments, sheet.shifts) }
  claim if succeeds {
    every shift in sheet.shifts {
      any payment in result.payments {
        payment.picker == shift.picker
          and calendar.period_of(payment.date) == calendar.period_of(shift.date)
      }
    }
  }

  claim if succeeds {
    every i in 0..result.payments.size {
      every j in 0..i {
        result.payments[i].picker != result.payments[j].picker
          or calendar.period_of(result.payments[i].date)
            != calendar.period_of(result.payments[j].date)
      }
    }
  }

  // Each payment is the older module's answer for that picker, given just that run's records.
  claim if succeeds {
    every payment in result.payments {
      any Older.pay_run(shifts, full_bins, asked_rate) returned answer {
        shifts == shifts_in(calendar.period_of(payment.date), sheet.shifts, calendar)
          and full_bins == bins_in(calendar.period_of(payment.date), shared_bins, calendar)
          and asked_rate == rates.during(calendar.period_of(payment.date))
          and answer.get(payment.picker) is some(paid)
          and payment.pay == paid
      }
    }
  }

  var paid_by_period = Map<Period, Map<Text, Paid>>()
  for period, run in pay_runs(sheet, shared_bins, calendar) {
    invariant every asked, kept in paid_by_period {
      any Older.pay_run(shifts, full_bins, asked_rate) returned answer {
        shifts == shifts_in(asked, sheet.shifts, calendar)
          and full_bins == bins_in(asked, shared_bins, calendar)
          and asked_rate == rates.during(asked)
          and identical(answer, kept)
      }
    }

    paid_by_period[period] = Older.pay_run(run.shifts, run.bins, rates.during(period))
  }

  worked = sheet.shifts.group_by(shift => (shift.picker, calendar.period_of(shift.date)))

  // A payment is dated by its first shift, which is in the run that it's for.
  prove every key, shifts in worked {
    (shifts[0].picker, calendar.period_of(shifts[0].date)) == key
  }

  prove every key, _ in worked { paid_by_period.has(key.1) }
  payments = worked.map(((picker, period), shifts) => {
    pay = paid_by_period[period].get(picker)
      else fail glue.LibraryError { message: "it has no pay for {picker} in {period}" }

    Payment { picker, date: shifts[0].date, pay }
  })

  refuse_overflow(payments)
  Runs { calendar, rates, payments }
}

// No amount is negative, so if they can all be added up, so can any of them.
fn refuse_overflow(payments: [Payment]) {
  var total: Money = 0
  for payment in payments {
    for amount in [payment.pay.bins, payment.pay.breaks, payment.pay.top_up] {
      total = total.checked_add(amount)
        else fail glue.LibraryError { message: "its pay is too much to add up" }
    }
  }
}

// Each period has its own bins and breaks. Only the last can have more than its own top-up, and a
// period only has any of the rest if all the earlier ones have had theirs.
spec fn are_first_parts(parts: [Payment], alone: [Payment]) -> Bool {
  parts.size <= alone.size and every at, part in parts {
    part == Payment { ..alone[at], pay: Pay { ..alone[at].pay, top_up: part.pay.top_up } }
      and part.pay.top_up >= 0
      and (part.pay.top_up <= alone[at].pay.top_up or at == alone.size - 1)
      and (part.pay.top_up == 0 or every earlier in 0..at { parts[earlier] == alone[earlier] })
  }
}

// Divides a picker's pay for a run among the periods that they worked in. `alone` has what a run of
// its own would have paid for each, in date order.
fn divide(whole: Payment, alone: [Payment]) -> List<Payment> {
  require not alone.is_empty(), alone.all(own => own.pay.top_up >= 0)
  claim succeeds
    == (whole.pay.cents() >= alone.sum(own => own.pay.bins.units + own.pay.breaks.units))
  claim if succeeds { result.sum(part => part.pay.cents()) == whole.pay.cents() }
  claim if succeeds { result.size == alone.size and are_first_parts(result, alone) }

  var rest = whole.pay.total() - alone.sum(own => own.pay.bins + own.pay.breaks)
  if rest < 0 {
    fail glue.LibraryError {
      message: "the run with {whole.date} pays {whole.picker} less than its periods' bins and breaks",
    }
  }

  var parts = List<Payment>()
  for at, own in alone {
    invariant parts.size == at and are_first_parts(parts, alone)
    invariant rest == 0
      or (rest > 0
        and at < alone.size
        and every earlier in 0..at { parts[earlier] == alone[earlier] })
    invariant parts.sum(part => part.pay.cents())
        + rest.units
        + alone[at..].sum(later => later.pay.bins.units + later.pay.breaks.units)
      == whole.pay.cents()

    top_up = if at == alone.size - 1 { rest } else { min(rest, own.pay.top_up) }
    rest -= top_up
    parts.push(Payment { ..own, pay: Pay { ..own.pay, top_up } })
  }

  parts
}

// Returns the same money in payments that each lie within one checking period.
pub fn Runs.within(
  self,
  checking: Calendar,
  sheet: Timesheet,
  shared_bins: [SharedBin],
) -> List<Payment> {
  // Otherwise a run and a period could overlap without either holding the other.
  proved require checking.start == @calendar.start
  proved require are_for_work(@payments, sheet.shifts)
  claim if succeeds { are_for_work(result, sheet.shifts) }
  claim if succeeds {
    every picker: Text { cents_for(picker, result) == cents_for(picker, @payments) }
  }

  claim if @calendar.length.days <= checking.length.days { succeeds and result == @payments }

  // A period's run of its own keeps the real run's rate.
  claim before Runs.new(_, _, _, rates) { identical(rates, @rates) }

  if @calendar.length.days <= checking.length.days { return @payments }

  alone = Runs.new(sheet, shared_bins, checking, @rates).payments
  by_run = alone.group_by(own => (own.picker, @calendar.period_of(own.date)))
  var parts = List<Payment>()
  for done, whole in @payments {
    invariant are_for_work(parts, sheet.shifts)
    invariant every picker: Text {
      cents_for(picker, parts) == cents_for(picker, @payments[..done])
    }

    own = by_run[(whole.picker, @calendar.period_of(whole.date))]
    prove every payment in own { payment.picker == whole.picker and alone.has(payment) }
    prove are_for_work(own, sheet.shifts)
    divided = divide(whole, own)
    prove every part in divided { part.picker == whole.picker }
    prove are_for_work(divided, sheet.shifts)
    prove every picker: Text {
      cents_for(picker, divided) == if picker == whole.picker { whole.pay.cents() } else { 0 }
    }

    parts.append(divided)
  }

  parts
}
