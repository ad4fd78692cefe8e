// The command line: reads the two files, and prints one report.
import cli
import glue
import io
import system
import time { Date }
import ./bins { SharedBin }
import ./comparisons { Comparison }
import ./money { HourlyRate }
import ./periods { Calendar, Length }
import ./records
import ./reports
import ./sheets { Mistake }
import ./timesheet { Timesheet }
import ./top_ups { PeriodPay }

// Works out orchard pickers' pay from two CSV files. SHIFTS has the columns picker, crew, date,
// start and end. BINS has bin, grade, crew, date, start and end, and may have end_date.
type Command =
  | payslips(shifts: cli.File, bins: cli.File, Terms)  // print each picker's payslip
  // compare with the older calculation
  | compare(shifts: cli.File, bins: cli.File, Terms)
  | shortfalls(shifts: cli.File, bins: cli.File, Terms)  // list the periods that were underpaid
  | shares(shifts: cli.File, bins: cli.File)             // show how each bin is shared

data Terms {
  rate: HourlyRate,       // the guaranteed dollars an hour
  period: Length = :day,  // the checking period
  period_start: Date?,    // the first day of any one period (weeks otherwise start on Monday)
} where period != :fortnight or period_start is not none, "a fortnight needs --period-start"

Command is cli.Cli

Terms is cli.Cli {
  rate as "--rate DOLLARS", period as "--period", period_start as "--period-start DATE"
}

const a_monday = Date { year: 2024, month: 1, day: 1 }

fn Terms.calendar(self) -> Calendar {
  Calendar { length: @period, start: @period_start else a_monday }
}

// The ways that a run can fail. Each one holds the message for the user.
type Failure = wrong_record(Text) | read_failed(Text) | write_failed(Text) | older_failed(Text)

fn Failure.report(self) -> u8 {
  (exit_code, message) = match self {
    :wrong_record(message) => (1, message)
    :read_failed(message) => (2, message)
    :write_failed(message) => (3, "the output is incomplete: {message}")
    :older_failed(message) => (4, "the older calculation failed: {message}")
  }

  io.report(u8(exit_code), "pickers: {system.unquoted_line(message)}")
}

type Records { sheet: Timesheet, bins: List<SharedBin> }
  claim every shared in @bins { shared.follows(@sheet.shifts) }

fn read_file<T: Owned>(file: cli.File, parse: fn(Str) -> T fails Mistake | glue.LibraryError) -> T {
  text = io.read_text(file.path()) catch e { fail Failure.read_failed(e.unquoted()) }
  parse(text) catch e {
    match e {
      Mistake(mistake) =>
        fail Failure.wrong_record("{file.text()}:{mistake.line}: {mistake.message}")
      glue.LibraryError(problem) => fail Failure.older_failed(problem.message)
    }
  }
}

fn read_records(shifts_file: cli.File, bins_file: cli.File) -> Records {
  sheet = read_file(shifts_file, text => records.read_timesheet(text))
  shared_bins = read_file(bins_file, text => records.read_bins(text, sheet))
  Records { sheet, bins: shared_bins }
}

fn Records.pay(self, terms: Terms) -> List<PeriodPay> {
  // The guarantee is the one that the user gave.
  claim every pay in result { pay.rate == terms.rate }

  top_ups.from_records(@sheet, @bins, terms.calendar(), terms.rate)
}

fn Records.compared(self, terms: Terms) -> List<Comparison> {
  comparisons.with_older(@pay(terms), @sheet, @bins, terms.calendar(), terms.rate) catch e {
    fail Failure.older_failed(e.message)
  }
}

fn run(command: Command) {
  report = match command {
    :payslips(shifts, bins_file, terms) =>
      reports.payslips(read_records(shifts, bins_file).pay(terms), terms.period)
    :compare(shifts, bins_file, terms) =>
      reports.comparison(read_records(shifts, bins_file).compared(terms))
    :shortfalls(shifts, bins_file, terms) =>
      reports.shortfalls(read_records(shifts, bins_file).compared(terms))
    :shares(shifts, bins_file) => reports.shares(read_records(shifts, bins_file).bins)
  }

  io.with_stdout(add => add(report)) catch e { fail Failure.write_failed(e.unquoted()) }
}

fn main() -> u8 {
  command = cli.read<Command>("pickers") catch e { return cli.report(e) }
  run(command) catch failure { return failure.report() }
  0
}
