// These tests run the real main, and the real Python, on a simulated machine.
import glue
import server/scenarios { CommandResult, run_command, start_command, write_file }
import ./money { Price }
import ./older { Older }

const shifts = """
  picker,crew,date,start,end
  Ana,North,2027-03-01,07:00,12:00
  Ben,North,2027-03-01,07:40,08:00
  Ana,North,2027-03-02,07:00,08:00
  """

const bin_tickets = """
  bin,grade,crew,date,start,end
  1,premium,North,2027-03-01,07:00,08:00
  2,premium,North,2027-03-01,08:00,10:00
  3,premium,North,2027-03-01,10:00,12:00
  """

fn with_tool(scene: fn()) {
  scenarios.run(main, autostart: false, files: [("shifts", shifts), ("bins", bin_tickets)], scene)
}

fn expect_report(arguments: Str, report: Str) {
  expect run_command(arguments) == CommandResult { stdout: "{report}\n" }
}

fn expect_failure(arguments: Str, exit_code: u8, message: Str) {
  expect run_command(arguments) == CommandResult { exit_code, stderr: "pickers: {message}\n" }
}

test "shares lists each bin's shares beside its price" with scenarios {
  report = """
    Bin  Grade    Picker  Date        Minutes  Share  Price
    1    premium  Ana     2027-03-01       60  39.00
    1    premium  Ben     2027-03-01       20  13.00  52.00
    2    premium  Ana     2027-03-01      120  52.00  52.00
    3    premium  Ana     2027-03-01      120  52.00  52.00
    """

  with_tool(() => expect_report("shares shifts bins", report))
}

test "a wrong record or a missing file is named, and nothing is printed" with scenarios {
  with_tool(() => {
    expect_failure("shares shifts none", 2, "none: no such file or folder")
    expect_failure("shares shifts shifts", 1, "shifts:1: there's no column named bin")

    write_file("twice", "{shifts}\nBen,South,2027-03-01,07:50,09:00")
    expect_failure(
      "shares twice bins",
      1,
      "twice:5: Ben is already in crew North at that time (line 3)",
    )
  })
}

type BrokenModule {}

BrokenModule is Older {
  fn bin_price(self, _grade: Str) -> Price { fail glue.LibraryError { message: "broken" } }
}

test "a fault in the older module stops the run" with scenarios, Older = BrokenModule {} {
  with_tool(() => expect_failure("shares shifts bins", 4, "the older calculation failed: broken"))
}

test "a reader that goes away ends the tool with 141" with scenarios {
  with_tool(() => {
    process = start_command("shares shifts bins")
    process.close_output()
    expect process.wait_for_exit(1m) == 141
  })
}
