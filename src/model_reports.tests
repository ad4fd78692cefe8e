// The words that each report should have, by the model. Like the model, this must call none of the
// program's code.
import time { Date }
import ./model { Orchard, Pay, Picker, Share, Slip, clock, dollars }

// All that the reports say of one picker. `whole` has their minutes for the whole season.
pub data Account {
  picker: Picker,
  guarantees: Text,
  whole: Slip,
  periods: List<WorkedPeriod>,
  older: Pay,
}

pub data WorkedPeriod { title: Text, slip: Slip, days: List<WorkedDay>, paid: Int }
pub data WorkedDay { date: Date, slip: Slip }

// One for each picker who worked. `periods` and `runs` list the days of each.
pub fn accounts(orchard: Orchard, periods: [List<Int>], runs: [List<Int>]) -> List<Account> {
  shares = orchard.bins.flat_map(bin => orchard.shares(bin))
  Picker.all
    .map(picker => account(orchard, shares, picker, periods, runs))
    .filter(account => account.whole.worked > 0)
}

fn account(
  orchard: Orchard,
  shares: [Share],
  picker: Picker,
  periods: [List<Int>],
  runs: [List<Int>],
) -> Account {
  break_days = orchard.break_days(picker)
  paid = orchard.paid(picker, periods, runs)
  var worked_periods = List<WorkedPeriod>()
  for at, days in periods {
    slip = orchard.slip(shares, break_days, picker, days)
    if slip.worked == 0 { continue }

    each_day = days.map(day => WorkedDay {
      date: orchard.date(day),
      slip: orchard.slip(shares, break_days, picker, [day]),
    })

    (first, last) = (orchard.date(days[0]), orchard.date(days[days.size - 1]))
    worked_periods.push(WorkedPeriod {
      title: if first == last { "{first}" } else { "{first} to {last}" },
      slip,
      days: each_day.filter(day => day.slip.worked > 0),
      paid: paid[at],
    })
  }

  all_days = periods.flat_map(days => days)
  Account {
    picker,
    guarantees: orchard.guarantees(picker, all_days),
    whole: orchard.slip(shares, break_days, picker, all_days),
    periods: worked_periods,
    older: sum(runs.map(run => orchard.older_run(picker, run, orchard.older_rate(run)))),
  }
}

fn sum(parts: [Pay]) -> Pay {
  Pay {
    bins: parts.sum(pay => pay.bins),
    breaks: parts.sum(pay => pay.breaks),
    top_up: parts.sum(pay => pay.top_up),
  }
}

fn amounts(cents: [Int]) -> Text { cents.map(amount => dollars(amount)).join(" ") }

fn pay_amounts(pay: Pay) -> Text { amounts([pay.bins, pay.breaks, pay.top_up, pay.total()]) }

fn times(slip: Slip) -> Text { "{clock(slip.worked)} {clock(slip.rest)}" }

pub fn shares(orchard: Orchard) -> Text {
  var report = "Bin Grade Picker Date Minutes Share Price "
  for ticket, bin in orchard.bins {
    for share in orchard.shares(bin) {
      report.add("{ticket} {bin.grade.name} {share.picker.name} {orchard.date(share.day)} ")
      report.add("{share.minutes} {dollars(share.cents)} ")
    }

    report.add("{dollars(bin.grade.cents)} ")
  }

  report
}

// `length` is the word for the checking period.
pub fn payslips(accounts: [Account], length: Str, in_cash: Bool) -> Text {
  totals = if in_cash { "Rounding Total" } else { "Total" }
  var report = ""
  for account in accounts {
    report.add("Payslip for {account.picker.name} Guaranteed {account.guarantees}, ")
    report.add("checked each {length} Date Worked Rest Bins Breaks Top-up {totals} ")
    for period in account.periods {
      if length != "day" {
        for day in period.days {
          pay = day.slip.pay
          report.add("{day.date} {times(day.slip)} {amounts([pay.bins, pay.breaks])} ")
        }
      }

      report.add("{period.title} {times(period.slip)} {payslip_amounts([period], in_cash)} ")
    }

    report.add("Gross pay {times(account.whole)} {payslip_amounts(account.periods, in_cash)} ")
  }

  report
}

fn payslip_amounts(periods: [WorkedPeriod], in_cash: Bool) -> Text {
  pay = sum(periods.map(period => period.slip.pay))
  if not in_cash { return pay_amounts(pay) }

  total = periods.sum(period => period.slip.total_in_cash())
  amounts([pay.bins, pay.breaks, pay.top_up, total - pay.total(), total])
}

pub fn compare(accounts: [Account]) -> Text {
  var report = "Picker Bins Breaks Top-up Total "
  for account in accounts {
    (older, now) = (account.older, sum(account.periods.map(period => period.slip.pay)))
    change = Pay {
      bins: now.bins - older.bins,
      breaks: now.breaks - older.breaks,
      top_up: now.top_up - older.top_up,
    }

    report.add("{account.picker.name} older {pay_amounts(older)} ")
    report.add("new {pay_amounts(now)} change {pay_amounts(change)} ")
  }

  report
}

pub fn shortfalls(accounts: [Account]) -> Text {
  var rows = "", everyones = List<WorkedPeriod>()
  for account in accounts {
    underpaid = account.periods.filter(period => period.paid < period.slip.pay.total())
    if underpaid.is_empty() { continue }

    for period in underpaid {
      paid_and_due = amounts([period.paid, period.slip.pay.total()])
      rows.add("{account.picker.name} {period.title} {paid_and_due} {owed_amounts([period])} ")
    }

    rows.add("{account.picker.name} total {owed_amounts(underpaid)} ")
    everyones.append(underpaid)
  }

  if everyones.is_empty() { return "No shortfalls." }
  "Picker Period Paid Due Owed Below guarantee {rows}Everyone total {owed_amounts(everyones)}"
}

fn owed_amounts(underpaid: [WorkedPeriod]) -> Text {
  owed = underpaid.sum(period => period.slip.pay.total() - period.paid)
  below_guarantee = underpaid.sum(period => max(period.slip.guaranteed - period.paid, 0))
  amounts([owed, below_guarantee])
}

// What goes to standard error beside a report of pay.
pub fn warnings(orchard: Orchard) -> Text {
  absent = Picker.all.filter(
    picker => orchard.changes.any(change => change.picker == picker)
      and not orchard.shifts.any(shift => shift.picker == picker)
  )
  absent
    .map(picker => "pickers: rates: {picker.name.upper_ascii()} has a rate, but no shifts\n")
    .join("")
}
