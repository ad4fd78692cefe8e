// What the older calculation paid, in its own runs and in the checking periods.
import glue
import time { Date }
import ./bins { Bin, SharedBin }
import ./money { Money }
import ./older { CrewTime, FullBin, Older, Paid }
import ./pay { Pay }
import ./periods { Calendar, Period }
import ./run_rates { RunRates }
import ./timesheet { Shift, Timesheet }

// What a picker was paid for a run, or for part of one. `date` is the first day of it that they
// worked.
pub data Payment { picker: Text, date: Date, pay: Pay }

// The older calculation as it was really run, once for each period of `rates.calendar`.
pub type Runs { pub readonly rates: RunRates, pub readonly payments: List<Payment> }

pub spec fn cents_for(picker: Str, payments: [Payment]) -> Int {
  payments.sum(payment => if payment.picker == picker { payment.pay.cents() } else { 0 })
}

// Each payment is for a day that its picker worked.
pub spec fn are_for_work(payments: [Payment], shifts: [Shift]) -> Bool {
  every payment in payments {
    any shift in shifts {
      shift.picker == payment.picker and shift.date == payment.date
    }
  }
}

// A picker has one payment for each period that they worked in, and no others.
spec fn pay_each_period_once(payments: [Payment], shifts: [Shift], calendar: Calendar) -> Bool {
  are_for_work(payments, shifts)
    and (every shift in shifts {
      any payment in payments {
        payment.picker == shift.picker
          and calendar.period_of(payment.date) == calendar.period_of(shift.date)
      }
    })
    and every i in 0..payments.size {
      every j in 0..i {
        payments[i].picker != payments[j].picker
          or calendar.period_of(payments[i].date) != calendar.period_of(payments[j].date)
      }
    }
}

// What the older module is given in one call.
data OlderRecords { shifts: List<CrewTime> = [], bins: List<FullBin> = [] }

fn crew_time(shift: Shift) -> CrewTime {
  CrewTime {
    picker: shift.picker,
    crew: shift.crew,
    day: shift.date.day_number(),
    minutes: shift.span.minutes(),
  }
}

// The older module pays for a bin on the day when it's finished.
fn full_bin(bin: Bin) -> FullBin {
  FullBin { grade: bin.grade, crew: bin.crew, day: bin.last_day.day_number() }
}

spec fn shifts_in(period: Period, shifts: [Shift], calendar: Calendar) -> List<CrewTime> {
  shifts.filter(shift => calendar.period_of(shift.date) == period).map(shift => crew_time(shift))
}

spec fn bins_in(period: Period, shared_bins: [SharedBin], calendar: Calendar) -> List<FullBin> {
  shared_bins
    .filter(shared => calendar.period_of(shared.bin.last_day) == period)
    .map(shared => full_bin(shared.bin))
}

// Each payment is the older module's answer for that picker, given just that period's records.
spec fn are_older_answers(
  payments: [Payment],
  shifts: [Shift],
  shared_bins: [SharedBin],
  calendar: Calendar,
  rates: RunRates,
) -> Bool {
  every payment in payments {
    any Older.pay_run(crew_times, full_bins, rate) returned answer {
      crew_times == shifts_in(calendar.period_of(payment.date), shifts, calendar)
        and full_bins == bins_in(calendar.period_of(payment.date), shared_bins, calendar)
        and rate == rates.during(calendar.period_of(payment.date))
        and answer.get(payment.picker) is some(paid)
        and payment.pay == paid
    }
  }
}

fn records_by_period(
  sheet: Timesheet,
  shared_bins: [SharedBin],
  calendar: Calendar,
) -> Map<Period, OlderRecords> {
  claim every shift in sheet.shifts { result.has(calendar.period_of(shift.date)) }
  claim every period, records in result {
    records.shifts == shifts_in(period, sheet.shifts, calendar)
      and records.bins == bins_in(period, shared_bins, calendar)
  }

  var by_period = Map<Period, OlderRecords>()
  for done, shift in sheet.shifts {
    invariant every period: Period {
      records = by_period.get(period) else OlderRecords {}
      records.shifts == shifts_in(period, sheet.shifts[..done], calendar)
        and records.bins.is_empty()
    }

    by_period.get_or_insert(calendar.period_of(shift.date), OlderRecords {}).shifts
      .push(crew_time(shift))
  }

  for done, shared in shared_bins {
    invariant every period: Period {
      records = by_period.get(period) else OlderRecords {}
      records.shifts == shifts_in(period, sheet.shifts, calendar)
        and records.bins == bins_in(period, shared_bins[..done], calendar)
    }

    bin = shared.bin
    by_period.get_or_insert(calendar.period_of(bin.last_day), OlderRecords {}).bins
      .push(full_bin(bin))
  }

  by_period
}

// Calls the older module once for each period, and returns what it paid each picker.
fn ask_older(
  sheet: Timesheet,
  shared_bins: [SharedBin],
  calendar: Calendar,
  rates: RunRates,
) -> Map<Period, Map<Text, Paid>> {
  claim if succeeds {
    every shift in sheet.shifts { result.has(calendar.period_of(shift.date)) }
  }

  var answers = Map<Period, Map<Text, Paid>>()
  for period, records in records_by_period(sheet, shared_bins, calendar) {
    invariant every asked, kept in answers {
      any Older.pay_run(shifts, full_bins, rate) returned answer {
        shifts == shifts_in(asked, sheet.shifts, calendar)
          and full_bins == bins_in(asked, shared_bins, calendar)
          and rate == rates.during(asked)
          and identical(answer, kept)
      }
    }

    answers[period] = Older.pay_run(records.shifts, records.bins, rates.during(period))
  }

  answers
}

// Finds each picker's pay in the answer for each period that they worked in.
fn match_to_pickers(
  answers: Map<Period, Map<Text, Paid>>,
  shifts: [Shift],
  calendar: Calendar,
) -> List<Payment> {
  proved require every shift in shifts { answers.has(calendar.period_of(shift.date)) }
  claim if succeeds { pay_each_period_once(result, shifts, calendar) }
  claim if succeeds {
    every payment in result {
      answers.get(calendar.period_of(payment.date)) is some(answer)
        and answer.get(payment.picker) is some(paid)
        and payment.pay == paid
    }
  }

  groups = shifts.group_by(shift => (shift.picker, calendar.period_of(shift.date)))

  // A payment is dated by its first shift, which is in the period that it's for.
  prove every key, group in groups { (group[0].picker, calendar.period_of(group[0].date)) == key }
  prove every key, _ in groups { answers.has(key.1) }
  groups.map(((picker, period), group) => {
    pay = answers[period].get(picker)
      else fail glue.LibraryError { message: "it has no pay for {picker} in {period}" }

    Payment { picker, date: group[0].date, pay }
  })
}

// No amount is negative, so if they can all be added up, so can any of them.
fn refuse_overflow(payments: [Payment]) {
  var total: Money = 0
  for payment in payments {
    for amount in [payment.pay.bins, payment.pay.breaks, payment.pay.top_up] {
      total = total.checked_add(amount)
        else fail glue.LibraryError { message: "its pay is too much to add up" }
    }
  }
}

// What the older calculation pays if it's run for each of this calendar's periods, in order of
// picker and then of date. Those may be the real runs, or shorter periods within them.
fn work_out(
  sheet: Timesheet,
  shared_bins: [SharedBin],
  calendar: Calendar,
  rates: RunRates,
) -> List<Payment> {
  claim if succeeds { pay_each_period_once(result, sheet.shifts, calendar) }
  claim if succeeds {
    are_older_answers(result, sheet.shifts, shared_bins, calendar, rates)
  }

  answers = ask_older(sheet, shared_bins, calendar, rates)
  payments = match_to_pickers(answers, sheet.shifts, calendar)
  refuse_overflow(payments)
  payments
}

pub fn Runs.new(sheet: Timesheet, shared_bins: [SharedBin], rates: RunRates) -> Runs {
  claim if succeeds { identical(result.rates, rates) }
  claim if succeeds {
    pay_each_period_once(result.payments, sheet.shifts, rates.calendar)
  }

  claim if succeeds {
    are_older_answers(result.payments, sheet.shifts, shared_bins, rates.calendar, rates)
  }

  Runs { rates, payments: work_out(sheet, shared_bins, rates.calendar, rates) }
}

// Each period has its own bins and breaks. Only the last can have more than its own top-up, and a
// period only has any of the rest if all the earlier ones have had theirs.
spec fn are_first_parts(parts: [Payment], alone: [Payment]) -> Bool {
  parts.size <= alone.size and every at, part in parts {
    part == Payment { ..alone[at], pay: Pay { ..alone[at].pay, top_up: part.pay.top_up } }
      and part.pay.top_up >= 0
      and (part.pay.top_up <= alone[at].pay.top_up or at == alone.size - 1)
      and (part.pay.top_up == 0 or every earlier in 0..at { parts[earlier] == alone[earlier] })
  }
}

// Divides a picker's pay for a run among the periods that they worked in. `alone` has what a run of
// its own would have paid for each, in date order.
fn divide(whole: Payment, alone: [Payment]) -> List<Payment> {
  require not alone.is_empty(), alone.all(own => own.pay.top_up >= 0)
  claim succeeds
    == (whole.pay.cents() >= alone.sum(own => own.pay.bins.units + own.pay.breaks.units))
  claim if succeeds { result.sum(part => part.pay.cents()) == whole.pay.cents() }
  claim if succeeds { result.size == alone.size and are_first_parts(result, alone) }

  var rest = whole.pay.total() - alone.sum(own => own.pay.bins + own.pay.breaks)
  if rest < 0 {
    fail glue.LibraryError {
      message: "the run with {whole.date} pays {whole.picker} less than its periods' bins and breaks",
    }
  }

  var parts = List<Payment>()
  for at, own in alone {
    invariant parts.size == at and are_first_parts(parts, alone)
    invariant rest == 0
      or (rest > 0
        and at < alone.size
        and every earlier in 0..at { parts[earlier] == alone[earlier] })
    invariant parts.sum(part => part.pay.cents())
        + rest.units
        + alone[at..].sum(later => later.pay.bins.units + later.pay.breaks.units)
      == whole.pay.cents()

    top_up = if at == alone.size - 1 { rest } else { min(rest, own.pay.top_up) }
    rest -= top_up
    parts.push(Payment { ..own, pay: Pay { ..own.pay, top_up } })
  }

  parts
}

// Returns the same money in payments that each lie within one checking period.
pub fn Runs.within(
  self,
  checking: Calendar,
  sheet: Timesheet,
  shared_bins: [SharedBin],
) -> List<Payment> {
  // Otherwise a run and a period could overlap without either holding the other.
  proved require checking.start == @rates.calendar.start
  proved require are_for_work(@payments, sheet.shifts)
  claim if succeeds { are_for_work(result, sheet.shifts) }
  claim if succeeds {
    every picker: Text { cents_for(picker, result) == cents_for(picker, @payments) }
  }

  claim if @rates.calendar.length.days <= checking.length.days { succeeds and result == @payments }

  // A period's run of its own keeps the real run's rate.
  claim before work_out(_, _, _, rates) { identical(rates, @rates) }

  if @rates.calendar.length.days <= checking.length.days { return @payments }

  alone = work_out(sheet, shared_bins, checking, @rates)
  by_run = alone.group_by(own => (own.picker, @rates.calendar.period_of(own.date)))
  var parts = List<Payment>()
  for done, whole in @payments {
    invariant are_for_work(parts, sheet.shifts)
    invariant every picker: Text {
      cents_for(picker, parts) == cents_for(picker, @payments[..done])
    }

    own = by_run[(whole.picker, @rates.calendar.period_of(whole.date))]
    prove every payment in own { payment.picker == whole.picker and alone.has(payment) }
    prove are_for_work(own, sheet.shifts)
    divided = divide(whole, own)
    prove every part in divided { part.picker == whole.picker }
    prove are_for_work(divided, sheet.shifts)
    prove every picker: Text {
      cents_for(picker, divided) == if picker == whole.picker { whole.pay.cents() } else { 0 }
    }

    parts.append(divided)
  }

  parts
}
