// The words that each report should have, by the model. Like the model, this must call none of the
// program's code.
import ./model { clock, dollars }

fn amounts(pay: [Int]) -> Text { (pay + [pay.sum()]).map(cents => dollars(cents)).join(" ") }

fn cash_amounts(pay: [Int], total: Int) -> Text {
  (pay + [total - pay.sum(), total]).map(cents => dollars(cents)).join(" ")
}

fn times(slip: model.Slip) -> Text { "{clock(slip.worked)} {clock(slip.rest)}" }

// The model's list of shares, without its layout.
pub fn expected_shares(orchard: model.Orchard) -> Text {
  var report = "Bin Grade Picker Date Minutes Share Price "
  for ticket, bin in orchard.bins {
    for share in orchard.shares(bin) {
      report.add("{ticket} {bin.grade.name} {share.picker.name} {orchard.date(share.day)} ")
      report.add("{share.minutes} {dollars(share.cents)} ")
    }

    report.add("{dollars(bin.grade.cents)} ")
  }

  report
}

// The model's three reports of pay, and then its payslips in cash, without their layout.
pub fn expected_reports(
  orchard: model.Orchard,
  period: Str,
  periods: [List<Int>],
  runs: [List<Int>],
) -> [Text; 4] {
  shares = orchard.bins.flat_map(bin => orchard.shares(bin))
  all_days = periods.flat_map(days => days)
  var payslips = "", compare = "Picker Bins Breaks Top-up Total ", shortfalls = ""
  var cash_payslips = "", all_owed = 0, all_below = 0
  for picker in model.Picker.all {
    break_days = orchard.break_days(picker)
    whole = orchard.slip(shares, break_days, picker, all_days)
    if whole.worked == 0 { continue }

    heading = "Payslip for {picker.name} Guaranteed {orchard.guarantees(picker, all_days)}, "
      + "checked each {period} Date Worked Rest Bins Breaks Top-up"
    payslips.add("{heading} Total ")
    cash_payslips.add("{heading} Rounding Total ")
    paid_by_period = orchard.paid(picker, periods, runs)
    var now = [0; 3], in_cash = 0, owed = 0, below = 0
    for at, days in periods {
      slip = orchard.slip(shares, break_days, picker, days)
      if slip.worked == 0 { continue }

      for day in days {
        one = orchard.slip(shares, break_days, picker, [day])
        if period != "day" and one.worked > 0 {
          row = "{orchard.date(day)} {times(one)} {dollars(one.pay[0])} {dollars(one.pay[1])} "
          payslips.add(row)
          cash_payslips.add(row)
        }
      }

      (first, last) = (orchard.date(days[0]), orchard.date(days[days.size - 1]))
      title = if period == "day" { "{first}" } else { "{first} to {last}" }
      payslips.add("{title} {times(slip)} {amounts(slip.pay)} ")
      for part in 0..3 { now[part] += slip.pay[part] }
      cash_payslips.add("{title} {times(slip)} {cash_amounts(slip.pay, slip.total_in_cash())} ")
      in_cash += slip.total_in_cash()

      (paid, due) = (paid_by_period[at], slip.pay.sum())
      if paid < due {
        row = [paid, due, due - paid, max(slip.guaranteed - paid, 0)]
        shortfalls.add("{picker.name} {title} {row.map(cents => dollars(cents)).join(" ")} ")
        owed += row[2]
        below += row[3]
      }
    }

    payslips.add("Gross pay {times(whole)} {amounts(now)} ")
    cash_payslips.add("Gross pay {times(whole)} {cash_amounts(now, in_cash)} ")
    run_pay = runs.map(run => orchard.older_run(picker, run, orchard.older_rate(run)))
    before = [0, 1, 2].map(part => run_pay.sum(pay => pay[part]))
    change = [0, 1, 2].map(part => now[part] - before[part])
    compare.add(
      "{picker.name} older {amounts(before)} new {amounts(now)} change {amounts(change)} "
    )
    if owed > 0 {
      shortfalls.add("{picker.name} total {dollars(owed)} {dollars(below)} ")
    }

    all_owed += owed
    all_below += below
  }

  if all_owed == 0 { return [payslips, compare, "No shortfalls.", cash_payslips] }
  total = "Everyone total {dollars(all_owed)} {dollars(all_below)}"
  shortfalls = "Picker Period Paid Due Owed Below guarantee {shortfalls}{total}"
  [payslips, compare, shortfalls, cash_payslips]
}

pub fn expected_warnings(orchard: model.Orchard) -> Text {
  absent = model.Picker.all.filter(
    picker => orchard.changes.any(change => change.picker == picker)
      and not orchard.shifts.any(shift => shift.picker == picker)
  )
  absent
    .map(picker => "pickers: rates: {picker.name.upper_ascii()} has a rate, but no shifts\n")
    .join("")
}
