// The command line: reads the files, and prints one report.
import cli
import glue
import io
import system
import time { Date }
import ./bins { SharedBin }
import ./comparisons
import ./csv_files { Mistake }
import ./money { HourlyRate }
import ./past_pay { Runs }
import ./periods { Calendar, Length }
import ./rates { Rates }
import ./records
import ./reports
import ./run_rates { RunRates }
import ./shortfalls { Balance }
import ./timesheet { Timesheet }
import ./top_ups { PeriodPay }

// Works out orchard pickers' pay from two CSV files. SHIFTS has the columns picker, crew, date,
// start and end. BINS has bin, grade, crew, date, start and end, and may have end_date. A file of
// rates has from and rate, and may have picker.
type Command =
  | payslips(shifts: cli.File, bins: cli.File, PayslipTerms)  // print each picker's payslip
  // compare with the older calculation
  | compare(shifts: cli.File, bins: cli.File, PastTerms)
  // list the periods that were underpaid
  | shortfalls(shifts: cli.File, bins: cli.File, PastTerms)
  | shares(shifts: cli.File, bins: cli.File)  // show how each bin is shared

data Terms {
  rate: HourlyRate?,      // the guaranteed dollars an hour
  rates: cli.File?,       // in place of --rate, a file of guarantees by date and picker
  period: Length = :day,  // the checking period
  period_start: Date?,    // the first day of any one period (weeks otherwise start on Monday)
}
  where (rate is none) != (rates is none), "give either --rate or --rates, but not both",
    period != :fortnight or period_start is not none, "a fortnight needs --period-start"

data PayslipTerms {
  terms: Terms,
  cash: Bool,  // round each period's total to ten cents, but never below the guarantee
}

data PastTerms {
  terms: Terms,
  older_period: Length = :week,  // how often the older calculation was run
}
  where older_period != :fortnight or terms.period_start is not none,
    "a fortnight needs --period-start"

Command is cli.Cli

Terms is cli.Cli {
  rate as "--rate DOLLARS",
  rates as "--rates FILE",
  period as "--period",
  period_start as "--period-start DATE"
}

PayslipTerms is cli.Cli
PastTerms is cli.Cli { older_period as "--older-period" }

const a_monday = Date { year: 2024, month: 1, day: 1 }

fn Terms.calendar(self) -> Calendar {
  Calendar { length: @period, start: @period_start else a_monday }
}

// The ways that a command can fail. Each one holds the message for the user.
type Failure = wrong_record(Text) | read_failed(Text) | write_failed(Text) | older_failed(Text)

fn Failure.report(self) -> u8 {
  (exit_code, message) = match self {
    :wrong_record(message) => (1, message)
    :read_failed(message) => (2, message)
    :write_failed(message) => (3, "the output is incomplete: {message}")
    :older_failed(message) => (4, "the older calculation failed: {message}")
  }

  io.report(u8(exit_code), "pickers: {system.unquoted_line(message)}")
}

fn wrong_record(file: cli.File, mistake: Mistake) -> Failure {
  :wrong_record("{file.text()}:{mistake.line}: {mistake.message}")
}

type Records { sheet: Timesheet, bins: List<SharedBin> }
  claim every shared in @bins { shared.follows(@sheet.shifts) }

fn read_file<T: Owned>(file: cli.File, parse: fn(Str) -> T fails Mistake | glue.LibraryError) -> T {
  text = io.read_text(file.path()) catch e { fail Failure.read_failed(e.unquoted()) }
  parse(text) catch e {
    match e {
      Mistake(mistake) => fail wrong_record(file, mistake)
      glue.LibraryError(problem) => fail Failure.older_failed(problem.message)
    }
  }
}

fn read_records(shifts_file: cli.File, bins_file: cli.File) -> Records {
  sheet = read_file(shifts_file, text => records.read_timesheet(text))
  shared_bins = read_file(bins_file, text => records.read_bins(text, sheet))
  Records { sheet, bins: shared_bins }
}

fn Records.read_rates(self, terms: Terms, shifts_file: cli.File) -> Rates {
  claim if succeeds { result.cover(@sheet.shifts) }
  claim if terms.rate is some(rate) { succeeds and result == Rates.flat(rate) }

  if terms.rate is some(rate) { return Rates.flat(rate) }

  file = terms.rates else never
  rates = read_file(file, text => records.read_rates(text, @sheet))
  records.check_covered(@sheet, rates) catch mistake { fail wrong_record(shifts_file, mistake) }

  // One file serves the whole season, so this is no mistake, though it may be a misspelling.
  for picker in rates.pickers_without_shifts(@sheet.shifts) {
    io.print_error("pickers: {file.text()}: {picker} has a rate, but no shifts")
  }

  rates
}

fn Records.pay(self, terms: Terms, rates: Rates) -> List<PeriodPay> {
  proved require rates.cover(@sheet.shifts)

  // The guarantees are the ones that the user gave.
  claim every pay in result {
    every day in pay.days { rates.is_guarantee(day.rate, pay.picker, day.date) }
  }

  top_ups.from_records(@sheet, @bins, terms.calendar(), rates)
}

fn Records.older_runs(self, past: PastTerms, rates: Rates) -> Runs {
  proved require rates.cover(@sheet.shifts)

  // They have the user's rates and length, and start where checking periods of that length would.
  claim if succeeds {
    result.rates.follow(rates, @sheet.shifts)
      and result.rates.calendar.length == past.older_period
      and result.rates.calendar.start == past.terms.calendar().start
  }

  calendar = Calendar { ..past.terms.calendar(), length: past.older_period }
  Runs.new(@sheet, @bins, RunRates.new(rates, @sheet.shifts, calendar)) catch e {
    fail Failure.older_failed(e.message)
  }
}

fn Records.balances(self, past: PastTerms, rates: Rates) -> List<Balance> {
  proved require rates.cover(@sheet.shifts)

  // Whatever the checking period, a picker is taken to have had just what the older runs paid them.
  claim if succeeds {
    any Records.older_runs(_, asked, asked_rates) returned runs {
      asked == past and asked_rates == rates and every picker: Text {
        shortfalls.cents_paid(picker, result) == past_pay.cents_for(picker, runs.payments)
      }
    }
  }

  runs = @older_runs(past, rates)
  shortfalls.from_runs(
    @pay(past.terms, rates),
    runs,
    @sheet,
    @bins,
    past.terms.calendar(),
  ) catch e {
    fail Failure.older_failed(e.message)
  }
}

fn print_report(command: Command) {
  report = match command {
    :payslips(shifts, bins_file, PayslipTerms { terms, cash }) => {
      season = read_records(shifts, bins_file)
      reports.payslips(season.pay(terms, season.read_rates(terms, shifts)), terms.period, cash)
    }
    :compare(shifts, bins_file, past) => {
      season = read_records(shifts, bins_file)
      rates = season.read_rates(past.terms, shifts)
      pay = season.pay(past.terms, rates)
      reports.comparison_list(comparisons.by_picker(pay, season.older_runs(past, rates)))
    }
    :shortfalls(shifts, bins_file, past) => {
      season = read_records(shifts, bins_file)
      reports.shortfall_list(season.balances(past, season.read_rates(past.terms, shifts)))
    }
    :shares(shifts, bins_file) => reports.share_list(read_records(shifts, bins_file).bins)
  }

  io.with_stdout(add => add(report)) catch e { fail Failure.write_failed(e.unquoted()) }
}

fn main() -> u8 {
  command = cli.read<Command>("pickers") catch e { return cli.report(e) }
  print_report(command) catch failure { return failure.report() }
  0
}
