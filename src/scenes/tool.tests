// Helpers for the tests that run the real main, and the real Python, on a simulated machine.
import server/scenarios { CommandResult, run_command, write_file }
import ../main
import ../samples { march }

pub const shifts = """
  picker,crew,date,start,end
  Ana,North,2027-03-01,07:00,12:00
  Ben,North,2027-03-01,07:40,08:00
  Ana,North,2027-03-02,07:00,08:00
  """

pub const bin_tickets = """
  bin,grade,crew,date,start,end
  1,premium,North,2027-03-01,07:00,08:00
  2,premium,North,2027-03-01,08:00,10:00
  3,premium,North,2027-03-01,10:00,12:00
  """

// Rows for write_records.
pub const an_hour_each: List<Text> = ["Ana,N,2027-03-01,7:00,8:00", "Bob,N,2027-03-02,7:00,8:00"]

// The scene starts with the two files above, as "shifts" and "bins".
pub fn with_tool(scene: fn()) {
  scenarios.run(
    main.main,
    autostart: false,
    files: [("shifts", shifts), ("bins", bin_tickets)],
    scene,
  )
}

// Replaces both files with these rows.
pub fn write_records(shift_rows: [Text], bin_rows: [Text]) {
  write_file("shifts", "picker,crew,date,start,end\n{shift_rows.join("\n")}")
  write_file("bins", "bin,grade,crew,date,start,end,end_date\n{bin_rows.join("\n")}")
}

// Ana works for an hour on each of these days of March, and fills one $52 bin on `bin_day`.
pub fn write_hours(days: [Int], bin_day: Int) {
  write_records(days.map(day => "Ana,N,{march(day)},7:00,8:00"), [
    "1,premium,N,{march(bin_day)},7:00,8:00,",
  ])
}

pub fn expect_report(arguments: Str, report: Str) {
  expect run_command(arguments) == CommandResult { stdout: "{report}\n" }
}

pub fn expect_failure(arguments: Str, exit_code: u8, message: Str) {
  expect run_command(arguments) == CommandResult { exit_code, stderr: "pickers: {message}\n" }
}
