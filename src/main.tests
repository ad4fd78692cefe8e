// These tests run the real main, and the real Python, on a simulated machine.
import glue
import server/scenarios { CommandResult, run_command, start_command, write_file }
import ./money { HourlyRate, Price }
import ./older { CrewTime, FullBin, Older, Paid }

const shifts = """
  picker,crew,date,start,end
  Ana,North,2027-03-01,07:00,12:00
  Ben,North,2027-03-01,07:40,08:00
  Ana,North,2027-03-02,07:00,08:00
  """

const bin_tickets = """
  bin,grade,crew,date,start,end
  1,premium,North,2027-03-01,07:00,08:00
  2,premium,North,2027-03-01,08:00,10:00
  3,premium,North,2027-03-01,10:00,12:00
  """

fn with_tool(scene: fn()) {
  scenarios.run(main, autostart: false, files: [("shifts", shifts), ("bins", bin_tickets)], scene)
}

fn expect_report(arguments: Str, report: Str) {
  expect run_command(arguments) == CommandResult { stdout: "{report}\n" }
}

fn expect_failure(arguments: Str, exit_code: u8, message: Str) {
  expect run_command(arguments) == CommandResult { exit_code, stderr: "pickers: {message}\n" }
}

test "shares lists each bin's shares beside its price" with scenarios {
  report = """
    Bin  Grade    Picker  Date        Minutes  Share  Price
    1    premium  Ana     2027-03-01       60  39.00
    1    premium  Ben     2027-03-01       20  13.00  52.00
    2    premium  Ana     2027-03-01      120  52.00  52.00
    3    premium  Ana     2027-03-01      120  52.00  52.00
    """

  with_tool(() => expect_report("shares shifts bins", report))
}

test "a payslip has each day's bins, breaks and top-up" with scenarios {
  report = """
    Payslip for Ana
    Guaranteed $24.00 an hour, checked each day
    Date        Worked  Rest    Bins  Breaks  Top-up   Total
    2027-03-01    5:00  0:10  143.00    4.77    0.00  147.77
    2027-03-02    1:00  0:00    0.00    0.00   24.00   24.00
    Gross pay     6:00  0:10  143.00    4.77   24.00  171.77

    Payslip for Ben
    Guaranteed $24.00 an hour, checked each day
    Date        Worked  Rest   Bins  Breaks  Top-up  Total
    2027-03-01    0:20  0:00  13.00    0.00    0.00  13.00
    Gross pay     0:20  0:00  13.00    0.00    0.00  13.00
    """

  with_tool(() => expect_report("payslips shifts bins --rate 24", report))
}

test "a week has one top-up, and starts on Monday or the chosen day" with scenarios {
  week = """
    Date                      Worked  Rest    Bins  Breaks  Top-up   Total
      2027-03-01                5:00  0:10  143.00    4.77
      2027-03-02                1:00  0:00    0.00    0.00
    2027-03-01 to 2027-03-07    6:00  0:10  143.00    4.77    0.23  148.00
    Gross pay                   6:00  0:10  143.00    4.77    0.23  148.00
    """

  with_tool(() => {
    weekly = "payslips shifts bins --rate 24 --period week"
    expect run_command(weekly).stdout.contains(week)
    expect run_command("{weekly} --period-start 2027-01-05").stdout
      .contains("2027-03-02 to 2027-03-08    1:00  0:00    0.00    0.00   24.00   24.00")
  })
}

test "compare sets each part of the pay beside the older calculation's" with scenarios {
  report = """
    Picker            Bins  Breaks  Top-up   Total
    Ana     older    78.00    4.00   62.00  144.00
            new     143.00    4.77   24.00  171.77
            change   65.00    0.77  -38.00   27.77
    Ben     older    78.00    0.00    0.00   78.00
            new      13.00    0.00    0.00   13.00
            change  -65.00    0.00    0.00  -65.00
    """

  with_tool(() => expect_report("compare shifts bins --rate 24", report))
}

test "shortfalls are listed by period, and an overpayment offsets nothing" with scenarios {
  // The older calculation overpays Ana on the 3rd, when she leaves Ben to fill a bin alone.
  report = """
    Picker    Period        Paid     Due   Owed  Below guarantee
    Ana       2027-03-01  120.00  147.77  27.77             4.00
    Ana       total                       27.77             4.00
    Ben       2027-03-03   26.00   52.00  26.00             0.00
    Ben       total                       26.00             0.00
    Everyone  total                       53.77             4.00
    """

  with_tool(() => {
    write_file(
      "shifts",
      "{shifts}\nAna,North,2027-03-03,07:00,07:05\nBen,North,2027-03-03,07:00,08:00",
    )
    write_file("bins", "{bin_tickets}\n4,premium,North,2027-03-03,07:05,08:00")
    expect_report("shortfalls shifts bins --rate 24", report)
  })
}

test "a picker who was paid in full has no shortfall" with scenarios {
  with_tool(() => {
    write_file("shifts", "picker,crew,date,start,end\nAna,North,2027-03-01,07:00,08:00")
    write_file("bins", "bin,grade,crew,date,start,end")
    expect_report("shortfalls shifts bins --rate 24", "No shortfalls.")
  })
}

test "terms that are missing or make no sense are refused" with scenarios {
  terms = each(
    "",
    "--rate 0",
    "--rate=-24",
    "--rate 23.955",
    "--rate 1000000.01",
    "--rate 24 --period month",
    "--rate 24 --period fortnight",
  )
  with_tool(() => {
    expect run_command("payslips shifts bins {terms}")
      is CommandResult { exit_code: 2, stdout: "", .. }
  })
}

test "a wrong record or a missing file is named, and nothing is printed" with scenarios {
  with_tool(() => {
    expect_failure("shares shifts none", 2, "none: no such file or folder")
    expect_failure("shares shifts shifts", 1, "shifts:1: there's no column named bin")

    write_file("twice", "{shifts}\nBen,South,2027-03-01,07:50,09:00")
    expect_failure(
      "shares twice bins",
      1,
      "twice:5: Ben is already in crew North at that time (line 3)",
    )
  })
}

// It can price no bin, and its pay runs pay nobody.
type BrokenModule {}

BrokenModule is Older {
  fn bin_price(self, _grade: Str) -> Price { fail glue.LibraryError { message: "broken" } }

  fn pay_run(self, _shifts: [CrewTime], _bins: [FullBin], _rate: HourlyRate) -> Map<Text, Paid> {
    Map()
  }
}

test "a fault in the older module stops the run" with scenarios, Older = BrokenModule {} {
  with_tool(() => {
    expect_failure("shares shifts bins", 4, "the older calculation failed: broken")

    write_file("no-bins", "bin,grade,crew,date,start,end")
    expect_failure(
      "compare shifts no-bins --rate 24",
      4,
      "the older calculation failed: it has no pay for Ana in 2027-03-01",
    )
  })
}

test "a reader that goes away ends the tool with 141" with scenarios {
  with_tool(() => {
    process = start_command("shares shifts bins")
    process.close_output()
    expect process.wait_for_exit(1m) == 141
  })
}
