// These tests run the real main, and the real Python, on a simulated machine.
import glue
import server/scenarios { CommandResult, run_command, start_command, write_file }
import ./model { clock, dollars }
import ./money { HourlyRate, Price }
import ./older { CrewTime, FullBin, Older, Paid }
import ./orchards { NewRate, Plan }
import ./scenes/tool {
  an_hour_each, bin_tickets, expect_failure, expect_report, shifts, with_tool, write_hours,
  write_records,
}

test "just one of --rate and --rates has to be given" with scenarios {
  command = "{each("payslips", "compare", "shortfalls")} shifts bins"
  with_tool(() => {
    write_file("rates", "from,rate,picker\n2027-03-01,23.95,")
    expect_failure(
      "{command} {each("", "--rate 24 --rates rates")}",
      2,
      "give either --rate or --rates, but not both (see --help)",
    )
  })
}

test "a file's rate is anything that --rate accepts" with scenarios {
  good = ["24", "+24", "024", "24.", ".5", "24.500", "2.4e1", "0.01", "1000000"]
  bad = ["0", "-24", "23.955", "1000000.01", "1e30", "$24", "1_000", "NaN"]
  with_tool(() => {
    for rate in good[..] + bad {
      write_file("rates", "from,rate\n2027-03-01,{rate}")
      by_option = run_command("payslips shifts bins --rate={rate}")
      by_file = run_command("payslips shifts bins --rates rates")
      expect by_file.stdout == by_option.stdout
      expect (by_option.exit_code, by_file.exit_code)
        == if good.has(rate) { (0, 0) } else { (2, 1) }
    }
  })
}

test "--cash is only for payslips, and takes no value" with scenarios {
  command = each(
    "shortfalls shifts bins --rate 23.95 --cash",
    "compare shifts bins --rate 23.95 --cash",
    "shares shifts bins --cash",
    "payslips shifts bins --rate 23.95 --cash=true",
  )
  with_tool(() => {
    result = run_command(command)
    expect result is CommandResult { exit_code: 2, stdout: "", .. }
    expect result.stderr.contains("--cash")
  })
}

test "terms that are missing or make no sense are refused" with scenarios {
  terms = each(
    "",
    "--rate 0",
    "--rate=-24",
    "--rate 23.955",
    "--rate 1000000.01",
    "--rate 24 --period month",
    "--rate 24 --period fortnight",
  )
  with_tool(() => {
    expect run_command("payslips shifts bins {terms}")
      is CommandResult { exit_code: 2, stdout: "", .. }
  })
}

test "a fortnight of either kind needs a day to start on" with scenarios {
  command = "{each("compare", "shortfalls")} shifts bins --rate 24"
  with_tool(() => {
    result = run_command("{command} {each("--period", "--older-period")} fortnight")
    expect result is CommandResult { exit_code: 2, stdout: "", .. }
    expect result.stderr.contains("a fortnight needs --period-start")
  })
}

// It can price no bin, and its pay runs pay nobody.
type BrokenModule {}

BrokenModule is Older {
  fn bin_price(self, _grade: Str) -> Price { fail glue.LibraryError { message: "broken" } }

  fn pay_run(self, _shifts: [CrewTime], _bins: [FullBin], _rate: HourlyRate) -> Map<Text, Paid> {
    Map()
  }
}

test "a fault in the older module stops the run" with scenarios, Older = BrokenModule {} {
  with_tool(() => {
    expect_failure("shares shifts bins", 4, "the older calculation failed: broken")

    write_file("no-bins", "bin,grade,crew,date,start,end")
    expect_failure(
      "compare shifts no-bins --rate 24",
      4,
      "the older calculation failed: it has no pay for Ana in 2027-03-01 to 2027-03-07",
    )
  })
}

test "a reader that goes away ends the tool with 141" with scenarios {
  with_tool(() => {
    process = start_command("shares shifts bins")
    process.close_output()
    expect process.wait_for_exit(1m) == 141
  })
}

fn amounts(pay: [Int]) -> Text { (pay + [pay.sum()]).map(cents => dollars(cents)).join(" ") }

fn cash_amounts(pay: [Int], total: Int) -> Text {
  (pay + [total - pay.sum(), total]).map(cents => dollars(cents)).join(" ")
}

fn times(slip: model.Slip) -> Text { "{clock(slip.worked)} {clock(slip.rest)}" }

// The model's list of shares, without its layout.
fn expected_shares(orchard: model.Orchard) -> Text {
  var report = "Bin Grade Picker Date Minutes Share Price "
  for ticket, bin in orchard.bins {
    for share in orchard.shares(bin) {
      report.add("{ticket} {bin.grade.name} {share.picker.name} {orchard.date(share.day)} ")
      report.add("{share.minutes} {dollars(share.cents)} ")
    }

    report.add("{dollars(bin.grade.cents)} ")
  }

  report
}

// The model's three reports of pay, and then its payslips in cash, without their layout.
fn expected_reports(
  orchard: model.Orchard,
  period: Str,
  periods: [List<Int>],
  runs: [List<Int>],
) -> [Text; 4] {
  shares = orchard.bins.flat_map(bin => orchard.shares(bin))
  all_days = periods.flat_map(days => days)
  var payslips = "", compare = "Picker Bins Breaks Top-up Total ", shortfalls = ""
  var cash_payslips = "", all_owed = 0, all_below = 0
  for picker in model.Picker.all {
    break_days = orchard.break_days(picker)
    whole = orchard.slip(shares, break_days, picker, all_days)
    if whole.worked == 0 { continue }

    heading = "Payslip for {picker.name} Guaranteed {orchard.guarantees(picker, all_days)}, "
      + "checked each {period} Date Worked Rest Bins Breaks Top-up"
    payslips.add("{heading} Total ")
    cash_payslips.add("{heading} Rounding Total ")
    paid_by_period = orchard.paid(picker, periods, runs)
    var now = [0; 3], in_cash = 0, owed = 0, below = 0
    for at, days in periods {
      slip = orchard.slip(shares, break_days, picker, days)
      if slip.worked == 0 { continue }

      for day in days {
        one = orchard.slip(shares, break_days, picker, [day])
        if period != "day" and one.worked > 0 {
          row = "{orchard.date(day)} {times(one)} {dollars(one.pay[0])} {dollars(one.pay[1])} "
          payslips.add(row)
          cash_payslips.add(row)
        }
      }

      (first, last) = (orchard.date(days[0]), orchard.date(days[days.size - 1]))
      title = if period == "day" { "{first}" } else { "{first} to {last}" }
      payslips.add("{title} {times(slip)} {amounts(slip.pay)} ")
      for part in 0..3 { now[part] += slip.pay[part] }
      cash_payslips.add("{title} {times(slip)} {cash_amounts(slip.pay, slip.total_in_cash())} ")
      in_cash += slip.total_in_cash()

      (paid, due) = (paid_by_period[at], slip.pay.sum())
      if paid < due {
        row = [paid, due, due - paid, max(slip.guaranteed - paid, 0)]
        shortfalls.add("{picker.name} {title} {row.map(cents => dollars(cents)).join(" ")} ")
        owed += row[2]
        below += row[3]
      }
    }

    payslips.add("Gross pay {times(whole)} {amounts(now)} ")
    cash_payslips.add("Gross pay {times(whole)} {cash_amounts(now, in_cash)} ")
    run_pay = runs.map(run => orchard.older_run(picker, run, orchard.older_rate(run)))
    before = [0, 1, 2].map(part => run_pay.sum(pay => pay[part]))
    change = [0, 1, 2].map(part => now[part] - before[part])
    compare.add(
      "{picker.name} older {amounts(before)} new {amounts(now)} change {amounts(change)} "
    )
    if owed > 0 {
      shortfalls.add("{picker.name} total {dollars(owed)} {dollars(below)} ")
    }

    all_owed += owed
    all_below += below
  }

  if all_owed == 0 { return [payslips, compare, "No shortfalls.", cash_payslips] }
  total = "Everyone total {dollars(all_owed)} {dollars(all_below)}"
  shortfalls = "Picker Period Paid Due Owed Below guarantee {shortfalls}{total}"
  [payslips, compare, shortfalls, cash_payslips]
}

fn expected_warnings(orchard: model.Orchard) -> Text {
  absent = model.Picker.all.filter(
    picker => orchard.changes.any(change => change.picker == picker)
      and not orchard.shifts.any(shift => shift.picker == picker)
  )
  absent
    .map(picker => "pickers: rates: {picker.name.upper_ascii()} has a rate, but no shifts\n")
    .join("")
}

fn expect_words(arguments: Str, report: Str, warnings: Str = "") {
  result = run_command(arguments)
  expect result.stderr == warnings and result.exit_code == 0
  expect result.stdout.words().list().join(" ") == report.trim()
}

table days_in(length: Length) -> Int {
  :day       => 1
  :week      => 7
  :fortnight => 14
}

// With no `start`, periods begin on the Monday after the season's Sunday.
fn expect_as_modeled(orchard: model.Orchard, length: Length, older: Length, start: Int?) {
  first_day = start else (orchard.sunday + 1)
  guarantee: Text = if orchard.changes.is_empty() {
    "--rate {dollars(orchard.rate)}"
  } else {
    "--rates rates"
  }

  var terms = "{guarantee} --period {length.name}"
  if start is not none or length == :fortnight or older == :fortnight {
    terms.add(" --period-start {orchard.date(first_day)}")
  }

  periods = orchard.periods(days_in(length), first_day)
  runs = orchard.periods(days_in(older), first_day)
  expected = expected_reports(orchard, length.name, periods, runs)
  warnings = expected_warnings(orchard)
  with_tool(() => {
    write_file("shifts", orchard.shifts_file())
    write_file("bins", orchard.bins_file())
    write_file("rates", orchard.rates_file())
    expect_words("shares shifts bins", expected_shares(orchard))
    expect_words("payslips shifts bins {terms}", expected[0], warnings)
    expect_words("compare shifts bins {terms} --older-period {older.name}", expected[1], warnings)
    expect_words(
      "shortfalls shifts bins {terms} --older-period {older.name}",
      expected[2],
      warnings,
    )
    expect_words("payslips shifts bins {terms} --cash", expected[3], warnings)
  })
}

test "the reports match a plain model" (plan: Plan, length: Length, older: Length, start: i8?)
    with scenarios {
  set_time_limit(120s)
  expect_as_modeled(plan.orchard(), length, older, start.map(day => Int(day)))
}

test "they match it across a fortnight's end and a change of the clocks" with scenarios {
  set_time_limit(120s)
  orchard = orchards.busy_plan(each(model.Season.all)).orchard()

  // A shared bin is open when the clocks change on Sunday, and another when that fortnight ends.
  for minute in [orchard.sunday * 1440 + 150, (orchard.sunday + 1) * 1440] {
    expect orchard.bins.any(bin => bin.start < minute < bin.end and orchard.shares(bin).size > 1)
  }

  expect_as_modeled(orchard, each(Length.all), each(Length.all), none)
}

test "they match it when rates change" (
  plan: Plan,
  new_rates: List<NewRate>,
  length: Length,
  older: Length,
  start: i8,
) with scenarios {
  set_time_limit(120s)
  expect_as_modeled(orchards.with_rates(plan.orchard(), new_rates), length, older, Int(start))
}

test "they match it when rates rise and fall all through a busy fortnight" with scenarios {
  set_time_limit(120s)
  orchard = orchards.with_rates(orchards.busy_plan(:clocks_back).orchard(), orchards.many_rates())
  expect_as_modeled(orchard, each(Length.all), each(Length.all), none)
}

test "what was paid doesn't depend on how often it's checked" (plan: Plan, start: i8)
    with scenarios {
  set_time_limit(120s)
  orchard = plan.orchard()
  terms = "--rate {dollars(orchard.rate)} --period-start {orchard.date(start)}"
  with_tool(() => {
    write_file("shifts", orchard.shifts_file())
    write_file("bins", orchard.bins_file())
    older_rows = Length.all.map(length => {
      result = run_command("compare shifts bins {terms} --period {length.name}")
      expect result.exit_code == 0
      result.stdout.lines()
        .filter(row => row.contains("older"))
        .map(row => row.words().list().join(" "))
    })

    expect older_rows.all(rows => rows == older_rows[0])
  })
}
