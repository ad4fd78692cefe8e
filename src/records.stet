// Reads the orchard's files: the timesheet, the bins and the rates.
import time { Date }
import ./bins { Bin, NobodyWorked, SharedBin }
import ./clocks { LocalClock }
import ./csv_files { CsvFile, Mistake, OptionalColumn }
import ./money { Price }
import ./names { Spellings }
import ./older { Older }
import ./rates { Rates, Row, everyone }
import ./timesheet { Clash, PickerDay, Shift, Timesheet }

pub fn read_timesheet(text: Str) -> Timesheet {
  clock = LocalClock.new()
  var file = CsvFile.open(text, ["picker", "crew", "date", "start", "end"])
  var pickers = Spellings.new(), crews = Spellings.new(), shifts = List<Shift>()
  while file.next_row() {
    date = file.date("date")
    shifts.push(Shift {
      picker: pickers.of(file.text("picker")),
      crew: crews.of(file.text("crew")),
      date,
      midnight: clock.midnight(date),
      span: file.span(date, date, clock),
      line: file.line(),
    })
  }

  Timesheet.new(shifts) catch clash { fail clash_mistake(clash) }
}

fn clash_mistake(clash: Clash) -> Mistake {
  earlier = clash.earlier
  Mistake {
    line: clash.later.line,
    message: "{earlier.picker} is already in crew {earlier.crew} at that time (line {earlier.line})",
  }
}

// Catches a repeated row, by keeping the line where each key was first listed.
type FirstLines<K: Key + Copy> { by_key: Map<K, Int> = Map() }

// If an earlier line has this key, returns that line.
fn FirstLines.add(edit self, take key: K, line: Int) -> Int? {
  if @by_key.get(key) is some(first_line) { return first_line }
  @by_key[key] = line
  none
}

spec fn is_older_price(grade: Str, price: Price) -> Bool {
  any Older.bin_price(asked) returned answer { asked == grade and answer == price }
}

// Prices each bin by the older module, and shares it among those who worked on it.
pub fn read_bins(text: Str, sheet: Timesheet) -> List<SharedBin> {
  claim if succeeds {
    every shared in result { shared.follows(sheet.shifts) }
  }

  // Each bin has the price that the older module gave for its own grade.
  claim if succeeds {
    every shared in result { is_older_price(shared.bin.grade, shared.bin.price) }
  }

  // Nobody shares a bin for work that's more than a week after the day when it was begun.
  claim if succeeds {
    every shared in result {
      every share in shared.shares {
        time.epoch_day(share.work.date) - time.epoch_day(shared.bin.first_day) <= 7
      }
    }
  } by {
    bins.every_share_is_for_an_open_day(shared, sheet.shifts)
  }

  listed = list_bins(text, sheet)
  bins.share_all(listed, sheet) catch idle { fail idle_mistake(idle) }
}

fn idle_mistake(idle: NobodyWorked) -> Mistake {
  Mistake {
    line: idle.bin.line,
    message: "nobody in crew {idle.bin.crew} worked on bin {idle.bin.ticket} on {idle.date}",
  }
}

const end_date_column = OptionalColumn {
  heading: "end_date",
  advice: `head the finishing dates "end_date", or add an empty column of that name`,
}

fn list_bins(text: Str, sheet: Timesheet) -> List<Bin> {
  // A bin finds its shifts by crew, so its crew has to be spelled as the timesheet spells it.
  var crews = Spellings.new(sheet.shifts.map(shift => shift.crew[..]))

  clock = LocalClock.new()
  var file = CsvFile.open(text, ["bin", "grade", "crew", "date", "start", "end"], end_date_column)
  var listed = List<Bin>(), tickets = FirstLines<Text> {}, prices = Map<Text, Price>()
  while file.next_row() {
    invariant every known, price in prices { is_older_price(known, price) }
    invariant every bin in listed { is_older_price(bin.grade, bin.price) }

    ticket = read_ticket(file, edit tickets)
    grade = file.text("grade")
    (first_day, last_day) = read_days(file)
    listed.push(Bin {
      ticket,
      grade,
      price: price_of(grade, file, edit prices),
      crew: crews.of(file.text("crew")),
      first_day,
      last_day,
      span: file.span(first_day, last_day, clock),
      line: file.line(),
    })
  }

  listed
}

fn read_ticket(file: CsvFile, edit tickets: FirstLines<Text>) -> Text {
  ticket = file.text("bin")
  if tickets.add(names.key(ticket), file.line()) is some(first_line) {
    fail file.mistake("bin {ticket} is already listed (line {first_line})")
  }

  ticket
}

// Returns a bin's first day and its last.
fn read_days(file: CsvFile) -> (Date, Date) {
  first_day = file.date("date")
  last_day = if file.is_blank("end_date") { first_day } else { file.date("end_date") }
  if last_day.day_number() - first_day.day_number() > bins.max_days_open {
    fail file.mistake(
      "end_date {last_day} is more than {bins.max_days_open} days after date {first_day}"
    )
  }

  (first_day, last_day)
}

// `prices` keeps the older module's answers, so that it's asked about each grade only once.
fn price_of(grade: Str, file: CsvFile, edit prices: Map<Text, Price>) -> Price {
  prices.get_or_insert_by(grade, () => Older.bin_price(grade)) catch older.UnknownGrade(unknown) {
    fail file.mistake("the grade {grade} has no price (these do: {unknown.known.join(", ")})")
  }
}

const picker_column = OptionalColumn {
  heading: "picker",
  advice: `head the pickers' column "picker", or add an empty one`,
}

pub fn read_rates(text: Str, sheet: Timesheet) -> Rates {
  // A shift finds its rates by picker, so they have to be spelled as the timesheet spells them.
  var pickers = Spellings.new(sheet.shifts.map(shift => shift.picker[..]))

  var file = CsvFile.open(text, ["from", "rate"], picker_column)
  var rows = List<Row>(), starts = FirstLines<PickerDay> {}
  while file.next_row() {
    invariant every row in rows { starts.by_key.has((row.picker, row.from)) }

    picker: Text = if file.is_blank("picker") { everyone } else { pickers.of(file.text("picker")) }
    from = file.date("from")
    if starts.add((picker, from), file.line()) is some(first_line) {
      whose: Text = if picker == everyone { "a general rate" } else { "a rate for {picker}" }
      fail file.mistake("there's already {whose} from {from} (line {first_line})")
    }

    rows.push(Row { picker, from, rate: file.rate("rate") })
  }

  Rates.new(rows)
}

// Fails with the timesheet's first line whose date has no general rate yet.
pub fn check_covered(sheet: Timesheet, rates: Rates) {
  claim succeeds == rates.cover(sheet.shifts)

  uncovered = sheet.shifts.filter(shift => rates.general(shift.date) is none)
  if uncovered.min_by(shift => shift.line) is some(first) {
    fail Mistake { line: first.line, message: "there's no general rate yet on {first.date}" }
  }
}
