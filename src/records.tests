import csv
import glue
import unicode
import ./samples { Blank, rate }

const shifts = """
  picker,crew,date,start,end
  Ana,North,2027-03-01,07:00,12:00
  Ben,north,2027-03-02,07:00,12:00
  """

fn bins_from(rows: Str) -> List<SharedBin> {
  read_bins("bin,grade,crew,date,start,end,end_date\n{rows}", read_timesheet(shifts))
}

test "bins have the older module's prices" {
  shared = bins_from(
    "1,Export,NORTH,2027-03-01,07:00,08:00,\n2,juice,North,2027-03-01,11:45,08:00,2027-03-02"
  )
  amounts =
    shared.flat_map(each_bin => each_bin.shares.map(share => "{share.work.picker} {share.amount}"))
  expect amounts == ["Ana 45.50", "Ana 5.00", "Ben 20.00"]
}

test "spelling a name differently doesn't get a picker into two crews" {
  expect read_timesheet("{shifts}\n ANA,South,2027-03-01,11:59,13:00") fails Mistake {
    line: 4,
    message: "Ana is already in crew North at that time (line 2)",
  }
}

test "a character that can't be seen doesn't make a second picker or a second bin" {
  unseen = each("\u{200b}", "\u{ad}", "\u{feff}", " \u{2060}")
  expect read_timesheet("{shifts}\nAna{unseen},South,2027-03-01,11:59,13:00") fails Mistake {
    line: 4,
    message: "Ana is already in crew North at that time (line 2)",
  }

  expect bins_from(
    "1,juice,North,2027-03-01,07:00,08:00,\n1{unseen},juice,North,2027-03-01,07:00,08:00,"
  ) fails Mistake { line: 3, message: "bin 1{unseen} is already listed (line 2)" }
}

test "a bin can't be paid twice" {
  expect bins_from(
    "a1,juice,North,2027-03-01,07:00,08:00,\nA1,juice,North,2027-03-01,08:00,09:00,"
  ) fails Mistake { line: 3, message: "bin A1 is already listed (line 2)" }
}

test "a bin needs a grade that has a price, and someone to pay" {
  expect bins_from("1,gold,North,2027-03-01,07:00,08:00,") fails Mistake {
    line: 2,
    message: "the grade gold has no price (these do: premium, export, local, juice)",
  }

  expect bins_from("1,juice,South,2027-03-01,07:00,08:00,") fails Mistake {
    line: 2,
    message: "nobody in crew South worked on bin 1 on 2027-03-01",
  }
}

test "a bin can't end on a day before it starts" {
  expect bins_from("1,juice,North,2027-03-02,07:00,08:00,2027-03-01") fails Mistake {
    line: 2,
    message: "the end isn't after the start",
  }
}

test "a bin is accepted just if it ends within seven days, whatever the dates and times" {
  // These weeks have the end of a month, a leap day, a new year and each change of the clocks.
  first = Date.parse(each("2027-02-25", "2028-02-25", "2027-12-28", "2027-04-01", "2027-09-23"))
    else never
  days = each(1, 2, 6, 7, 8, 9, 10, 28, 31, 365)
  (start, end) = each(("00:00", "24:00"), ("23:59", "00:01"))
  last = first.plus_days(days) else never

  rows = "Ana,North,{first},00:00,24:00\nBen,North,{last},00:00,24:00"
  sheet = read_timesheet("picker,crew,date,start,end\n{rows}")
  text = "bin,grade,crew,date,start,end,end_date\n1,juice,North,{first},{start},{end},{last}"
  if days <= 7 {
    expect read_bins(text, sheet)[0].shares.map(share => share.work.picker) == ["Ana", "Ben"]
  } else {
    expect read_bins(text, sheet) fails Mistake { line: 2, .. }
  }
}

const sample_shifts: [u8] = embed "../sample/shifts.csv"
const sample_bins: [u8] = embed "../sample/bins.csv"

test "a damaged file is read or refused, and never crashes" (is_bins: Bool, at: u16, byte: u8?) {
  var files = [copy sample_shifts, copy sample_bins]
  edit damaged = files[if is_bins { 1 } else { 0 }]
  index = Int(at) % damaged.size
  if byte is some(new_byte) { damaged[index] = new_byte } else { damaged.truncate(index) }

  _ = read_bins(
    files[1].utf8_lossy(),
    read_timesheet(files[0].utf8_lossy()),
  ) catch Mistake(mistake) {
    expect mistake.line >= 1
    return
  }
}

// Who is paid for a bin that's begun on Ana's day and finished on Ben's, with these last columns.
fn paid_for_overnight_bin(headings: Str, cells: Str) -> List<Text> {
  text = "bin,grade,crew,date,start,end,{headings}\n1,juice,North,2027-03-01,11:00,11:30,{cells}"
  read_bins(text, read_timesheet(shifts))[0].shares.map(share => share.work.picker)
}

test "an overnight bin pays for both days, however end_date is typed" {
  heading = each("end_date", "End Date", "end_date\u{a0}", "end_date\u{200b}")
  expect paid_for_overnight_bin(heading, "2027-03-02") == ["Ana", "Ben"]
}

test "no heading gets an overnight bin paid as one day's" (other_heading: Text?) {
  var writer = csv.Writer.for_programs(',')
  writer.write_row(["note", other_heading else "end_date"])
  paid = paid_for_overnight_bin(writer.take_text().trim_end(), ",2027-03-02") catch Mistake(_) {
    expect other_heading is not none
    return
  }

  expect paid == ["Ana", "Ben"]
}

test "anything in another column is refused, unless the bins have end_date" {
  cell = each("2027-03-02", "wet", "2027-02-20", "2027-03-01")
  expect paid_for_overnight_bin(each("finished", "note", ""), cell) fails Mistake {
    line: 2,
    message: `an extra column isn't blank: head the finishing dates "end_date", or add an empty column of that name`,
  }

  expect paid_for_overnight_bin("sent,end_date", "2027-03-02,") == ["Ana"]
  expect paid_for_overnight_bin("note", "") == ["Ana"]

  dated_ticket = "bin,grade,crew,date,start,end\n2027-03-02,juice,North,2027-03-01,11:00,11:30"
  expect read_bins(dated_ticket, read_timesheet(shifts)).size == 1
}

test "another apostrophe or hyphen doesn't get a picker into two crews" {
  retyped = each("Mary-Jo Ma`afu", "Mary-Jo Ma\u{b4}afu", "Mary\u{2011}Jo Ma'afu")
  rows = "Mary-Jo Ma'afu,North,2027-03-01,07:00,08:00\n{retyped},South,2027-03-01,07:00,08:00"
  expect read_timesheet("{shifts}\n{rows}") fails Mistake {
    line: 5,
    message: "Mary-Jo Ma'afu is already in crew North at that time (line 4)",
  }
}

test "a picker whose name can't be seen is refused" {
  expect read_timesheet("{shifts}\n\u{200b},North,2027-03-01,07:00,12:00") fails Mistake {
    line: 4,
    message: "picker is blank",
  }
}

test "a row or an end_date that only looks empty is empty" {
  expect read_timesheet("{shifts}\n\u{a0},,\u{200b},,").shifts.size == 2
  expect paid_for_overnight_bin("end_date", "\u{200b}") == ["Ana"]
}

test "ditto marks in a column of notes don't lose a shift" {
  text = """
    picker,crew,date,start,end,note
    Ana,North,2027-03-01,07:00,12:00,wet
    Ben,North,2027-03-01,07:00,12:00,"
    Cai,North,2027-03-01,07:00,12:00,"
    """

  expect read_timesheet(text) fails Mistake {
    line: 3,
    message: "a quote mark here hides the next row inside a cell",
  }
}

table Note | typed: Str {
  empty    | ""
  plain    | "wet"
  ditto    | `"`
  opened   | `"wet`
  closed   | `wet"`
  quoted   | `"wet, cold"`
}

test "whatever quote marks are typed in notes, every row is read or the file is refused" {
  at = each(0..=5)
  rows: List<List<Text>> = [
    ["date", "picker", "crew", "start", "end"],
    ["2027-03-01", "Ana", "North", "07:00", "12:00"],
    ["2027-03-01", "Ben", "North", "07:00", "12:00"],
    ["2027-03-01", "Cai", "North", "07:00", "12:00"],
  ]

  var text = ""
  for row in rows {
    var cells = copy row
    cells.insert(at, each(Note.all).typed)
    text.add("{cells.join(",")}\n")
  }

  sheet = read_timesheet(text) catch _ { return }
  expect sheet.shifts.map(shift => shift.picker) == ["Ana", "Ben", "Cai"]
}

test "a real note may have several lines" {
  note = each("sick,\n2027-03-02", "hat, gloves, bag,\nladder, clippers, water, lunch")
  text = "picker,crew,date,start,end,note\nAna,North,2027-03-01,07:00,12:00,\"{note}\""
  expect read_timesheet(text).shifts.size == 1
}

fn rates_from(rows: Str) -> Rates {
  read_rates("from,rate,picker\n{rows}", read_timesheet(shifts))
}

test "rates are read as the other files are, with the timesheet's spellings" {
  text = """
    Note, PICKER ,Rate,From
    leader, ANA\u{200b} , 26.35 ,2027-03-02
    ,,,
    ,\u{200b},24,2027-03-02
    ,,23.95,2027-03-01
    """

  expect read_rates(text, read_timesheet(shifts)).rows
    == [rate(everyone, 1, 23.95), rate(everyone, 2, 24.00), rate("Ana", 2, 26.35)]
}

test "rates need the columns from and rate, but not picker" {
  sheet = read_timesheet(shifts)
  expect read_rates("from,rate\n2027-03-01,24", sheet).rows == [rate(everyone, 1, 24.00)]
  expect read_rates("date,rate", sheet) fails Mistake {
    line: 1,
    message: "there's no column named from",
  }

  expect read_rates("from,pay", sheet) fails Mistake {
    line: 1,
    message: "there's no column named rate",
  }
}

test "a row of rates can't have a bad or blank date or rate" {
  (row, message) = each(
    (",24,", "from is blank"),
    ("1/3/27,24,", `from should be a date such as 2027-03-01, but is "1/3/27"`),
    ("2027-03-01,,Ana", "rate is blank"),
    ("2027-03-01,0,", `rate should be dollars an hour such as 23.95, but is "0"`),
    ("2027-03-01,24,A\u{1b}na", "picker has a control character in it"),
  )
  expect rates_from(row) fails Mistake { line: 2, message: message }
}

test "nobody has two rates from one date, even if they agree" {
  rows = "2027-03-01,24,\n2027-03-01,26,Ana\n2027-03-01,26,Kai"
  (picker, whose, first_line) =
    each(("", "a general rate", 2), ("ana", "a rate for Ana", 3), ("KAI", "a rate for Kai", 4))
  expect rates_from("{rows}\n2027-03-01,26,{picker}") fails Mistake {
    line: 5,
    message: "there's already {whose} from 2027-03-01 (line {first_line})",
  }
}

test "the first line with no general rate is refused, even if its picker has their own" {
  sheet = read_timesheet("{shifts}\nAbe,North,2027-02-01,07:00,08:00")
  check_covered(sheet, rates_from("2027-02-01,24,"))
  expect check_covered(sheet, rates_from("2027-03-02,24,\n2027-01-01,26,Ana")) fails Mistake {
    line: 2,
    message: "there's no general rate yet on 2027-03-01",
  }
}

// A cell in a column that isn't read.
type Aside = blank(Blank) | remark(Remark) | mark(Visible)
type Visible = Char where not it.is_space() and not unicode.is_default_ignorable(it)

table Remark    | text: Str {
  picker        | "Ana"
  note          | " wet, cold"
  earlier_date  | "2027-02-20"
  later_date    | "2027-03-02"
  local_date    | "2/03/2027"
  date_and_time | "2027-03-02 08:00"
}

fn Aside.text(self) -> Text {
  match self {
    :blank(blank) => blank.text
    :remark(remark) => remark.text
    :mark(char) => "{char}"
  }
}

// A column to put in a file of three rows. It has a heading if it has a remark for one.
data Extra { place: u8, heading: Remark?, cells: [Aside; 3] }

fn csv_text(rows: [List<Text>], extras: [Extra]) -> Text {
  var writer = csv.Writer.for_programs(',')
  for at, row in rows {
    var cells = copy row
    for number, extra in extras {
      heading: Text = if extra.heading is some(remark) { "{remark.text} {number}" } else { "" }
      cell = if at == 0 { heading } else { extra.cells[at - 1].text() }
      cells.insert(Int(extra.place) % (cells.size + 1), cell)
    }

    writer.write_row(cells)
  }

  writer.take_text()
}

// Extra columns change nothing that's read. But unless the file has its `optional` column, the
// first row that has anything in one is refused.
fn expect_nothing_ignored<T: Equal + Owned>(
  lines: [Str],
  optional: Str,
  extras: [Extra],
  read: fn(Str) -> T fails Mistake | glue.LibraryError,
) {
  without = csv.rows(lines.join("\n"), ',')
  complete = csv.rows("{lines[0]},{optional}\n{lines[1..].join(",\n")},", ',')
  expected = read(csv_text(without, []))
  expect read(csv_text(complete, extras)) == expected

  for at in 0..3 {
    if extras.any(extra => extra.cells[at] is not :blank(_)) {
      expect read(csv_text(without, extras)) fails Mistake { line: at + 2, .. }
      return
    }
  }

  expect read(csv_text(without, extras)) == expected
}

test "rates with no picker column are never read with anything ignored" (extras: [Extra]) {
  lines = ["from,rate", "2027-03-01,23.95", "2027-03-02,19.16", "2027-03-03,24.50"]
  sheet = read_timesheet(shifts)
  expect_nothing_ignored(lines, "picker", extras, text => read_rates(text, sheet).rows)
}

test "bins with no end_date column are never read with anything ignored" (extras: [Extra]) {
  lines = [
    "bin,grade,crew,date,start,end",
    "1,juice,North,2027-03-01,07:00,08:00",
    "2,local,North,2027-03-01,08:00,09:00",
    "3,export,North,2027-03-02,07:00,08:00",
  ]

  sheet = read_timesheet(shifts)
  expect_nothing_ignored(lines, "end_date", extras, text => read_bins(text, sheet))
}

test "crews, tickets and headings count each form of i as one letter too" {
  sheet = read_timesheet("PİCKER,crew,date,start,end\nAna,Işık,2027-03-01,07:00,08:00")
  text = "bın,grade,crew,date,start,end\ni1,juice,IŞIK,2027-03-01,07:00,08:00"
  expect read_bins(text, sheet)[0].shares.map(share => share.work.picker) == ["Ana"]
  expect read_bins("{text}\nİ1,juice,Işık,2027-03-01,07:00,08:00", sheet) fails Mistake {
    line: 3,
    message: "bin İ1 is already listed (line 2)",
  }
}
