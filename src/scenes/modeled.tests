// Checks all four reports against the slow model, on generated records.
import server/scenarios { run_command, write_file }
import ../model { dollars }
import ../model_reports as expected
import ../orchards { NewRate, Plan }
import ../periods { Length }
import ./tool { with_tool }

fn expect_words(arguments: Str, report: Str, warnings: Str = "") {
  result = run_command(arguments)
  expect result.stderr == warnings and result.exit_code == 0
  expect result.stdout.words().list().join(" ") == report.trim()
}

table days_in(length: Length) -> Int {
  :day       => 1
  :week      => 7
  :fortnight => 14
}

// With no `start`, periods begin on the Monday after the season's Sunday.
fn expect_as_modeled(orchard: model.Orchard, length: Length, older: Length, start: Int?) {
  first_day = start else (orchard.sunday + 1)
  guarantee: Text = if orchard.changes.is_empty() {
    "--rate {dollars(orchard.rate)}"
  } else {
    "--rates rates"
  }

  var terms = "{guarantee} --period {length.name}"
  if start is not none or length == :fortnight or older == :fortnight {
    terms.add(" --period-start {orchard.date(first_day)}")
  }

  periods = orchard.periods(days_in(length), first_day)
  runs = orchard.periods(days_in(older), first_day)
  accounts = expected.accounts(orchard, periods, runs)
  warnings = expected.warnings(orchard)
  with_tool(() => {
    write_file("shifts", orchard.shifts_file())
    write_file("bins", orchard.bins_file())
    write_file("rates", orchard.rates_file())
    expect_words("shares shifts bins", expected.shares(orchard))

    payslips = "payslips shifts bins {terms}"
    expect_words(payslips, expected.payslips(accounts, length.name, in_cash: false), warnings)
    expect_words(
      "{payslips} --cash",
      expected.payslips(accounts, length.name, in_cash: true),
      warnings,
    )

    past = "shifts bins {terms} --older-period {older.name}"
    expect_words("compare {past}", expected.compare(accounts), warnings)
    expect_words("shortfalls {past}", expected.shortfalls(accounts), warnings)
  })
}

test "the reports match a plain model" (plan: Plan, length: Length, older: Length, start: i8?)
    with scenarios {
  set_time_limit(120s)
  expect_as_modeled(plan.orchard(), length, older, start.map(day => Int(day)))
}

test "they match it across a fortnight's end and a change of the clocks" with scenarios {
  set_time_limit(120s)
  orchard = orchards.busy_plan(each(model.Season.all)).orchard()

  // A shared bin is open when the clocks change on Sunday, and another when that fortnight ends.
  for minute in [orchard.sunday * 1440 + 150, (orchard.sunday + 1) * 1440] {
    expect orchard.bins.any(bin => bin.start < minute < bin.end and orchard.shares(bin).size > 1)
  }

  expect_as_modeled(orchard, each(Length.all), each(Length.all), none)
}

test "they match it when rates change" (
  plan: Plan,
  new_rates: List<NewRate>,
  length: Length,
  older: Length,
  start: i8,
) with scenarios {
  set_time_limit(120s)
  expect_as_modeled(orchards.with_rates(plan.orchard(), new_rates), length, older, Int(start))
}

test "they match it when rates rise and fall all through a busy fortnight" with scenarios {
  set_time_limit(120s)
  orchard = orchards.with_rates(orchards.busy_plan(:clocks_back).orchard(), orchards.many_rates())
  expect_as_modeled(orchard, each(Length.all), each(Length.all), none)
}

test "what was paid doesn't depend on how often it's checked" (plan: Plan, start: i8)
    with scenarios {
  set_time_limit(120s)
  orchard = plan.orchard()
  terms = "--rate {dollars(orchard.rate)} --period-start {orchard.date(start)}"
  with_tool(() => {
    write_file("shifts", orchard.shifts_file())
    write_file("bins", orchard.bins_file())
    older_rows = Length.all.map(length => {
      result = run_command("compare shifts bins {terms} --period {length.name}")
      expect result.exit_code == 0
      result.stdout.lines()
        .filter(row => row.contains("older"))
        .map(row => row.words().list().join(" "))
    })

    expect older_rows.all(rows => rows == older_rows[0])
  })
}
