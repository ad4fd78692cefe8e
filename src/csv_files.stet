// Reads a CSV file a row at a time, and its cells by their headings. A mistake says which line it
// is on.
import csv
import time { Date }
import unicode
import ./clocks { LocalClock }
import ./money { HourlyRate, Money }
import ./names
import ./spans { Minute, Span }

pub data Mistake { line: Int, message: Text }

// A column that a file may leave out. It could then be there under another heading, and to ignore
// it would pay people wrongly, so any extra column has to be blank. `advice` is for when one isn't.
pub data OptionalColumn { heading: Str, advice: Str }

// `left_out` is the optional column, if the file doesn't have it.
pub type CsvFile {
  reader: csv.Reader,
  headings: List<Text>,
  required: [Str],
  left_out: OptionalColumn?,
}

// The headings are the first row that isn't blank. The file may have other columns too, and in any
// order.
pub fn CsvFile.open(text: Str, columns: [Str], optional: OptionalColumn? = none) -> CsvFile {
  var reader = csv.reader(text, ',')
  headings: List<Text> = if next_filled_row(edit reader) { read_headings(reader) } else { [] }
  for column in columns {
    if not headings.has(column) {
      line = if headings.is_empty() { 1 } else { reader.line }
      fail Mistake { line, message: "there's no column named {column}" }
    }
  }

  has_optional = optional is some(column) and headings.has(column.heading)
  CsvFile {
    reader,
    headings,
    required: columns,
    left_out: if has_optional { none } else { optional },
  }
}

// Moves to the next row that has anything in it, or returns false if none is left.
fn next_filled_row(edit reader: csv.Reader) -> Bool {
  while (reader.next() catch e { fail not_csv(e) }) {
    if not reader.row.all(cell => looks_blank(cell)) { return true }
  }

  false
}

fn read_headings(reader: csv.Reader) -> List<Text> {
  refuse_hidden_rows(reader.row, reader.line)
  headings = reader.row.map(cell => names.key(cell).replace(" ", "_"))
  named = headings.filter(heading => not heading.is_empty())
  if Set.of(named).size < named.size {
    fail not_csv(csv.ParseError { line: reader.line, kind: :duplicate_column })
  }

  headings
}

fn not_csv(problem: csv.ParseError) -> Mistake {
  Mistake { line: problem.line, message: "{problem.kind.message()}" }
}

const cell_ends = ascii_set(",\n")

// Two stray quotes, such as ditto marks, make one cell of all that's between them. A real note may
// have several lines too, but it won't also have a row's commas and a date that stands alone.
fn refuse_hidden_rows(cells: [Text], line: Int) {
  for cell in cells {
    if cell.has('\n')
        and cell.count(",") >= cells.size - 1
        and cell.split_in(cell_ends).any(part => Date.parse(unicode.trim(part)) is not none) {
      fail Mistake { line, message: "a quote mark here hides the next row inside a cell" }
    }
  }
}

fn looks_blank(cell: Str) -> Bool {
  cell.chars.all(char => char.is_space() or unicode.is_default_ignorable(char))
}

// Moves to the next row that isn't blank, or returns false if none is left.
pub fn CsvFile.next_row(edit self) -> Bool {
  if not next_filled_row(edit @reader) { return false }
  if @reader.row.size != @headings.size {
    fail not_csv(csv.ParseError { line: @reader.line, kind: :wrong_cell_count })
  }

  refuse_hidden_rows(@reader.row, @line())
  @refuse_ignored_cells()
  true
}

fn CsvFile.refuse_ignored_cells(self) {
  column = @left_out else return
  for at, heading in @headings {
    if not @required.has(heading) and not looks_blank(@reader.row[at]) {
      fail @mistake("an extra column isn't blank: {column.advice}")
    }
  }
}

pub fn CsvFile.line(self) -> Int { @reader.line }

pub fn CsvFile.mistake(self, message: Str) -> Mistake { Mistake { line: @line(), message } }

// A column that the file doesn't have is blank.
fn CsvFile.cell(self, column: Str) -> Str {
  at = @headings.find(column) else return ""
  @reader.row[at]
}

pub fn CsvFile.is_blank(self, column: Str) -> Bool { looks_blank(@cell(column)) }

pub fn CsvFile.text(self, column: Str) -> Text {
  text = unicode.trim(@cell(column))
  if looks_blank(text) { fail @mistake("{column} is blank") }
  if text.chars.any(char => char.is_unsafe_to_print()) {
    fail @mistake("{column} has a control character in it")
  }

  text
}

// The calendar's first and last years are refused, so that a whole period fits around any date.
pub fn CsvFile.date(self, column: Str) -> Date {
  text = @text(column)
  if Date.parse(text) is some(date) and 0 < date.year < 9999 { return date }
  fail @mistake("{column} should be a date such as 2027-03-01, but is \"{text}\"")
}

pub fn CsvFile.rate(self, column: Str) -> HourlyRate {
  text = @text(column)
  if Money.read(text) is some(amount) and HourlyRate.of(amount) is some(rate) { return rate }
  fail @mistake("{column} should be dollars an hour such as 23.95, but is \"{text}\"")
}

// Reads the columns start and end, which are times on these two dates.
pub fn CsvFile.span(self, first_day: Date, last_day: Date, clock: LocalClock) -> Span {
  start = @minute("start", first_day, clock)
  end = @minute("end", last_day, clock)
  if end <= start { fail @mistake("the end isn't after the start") }
  Span { start, end }
}

fn CsvFile.minute(self, column: Str, date: Date, clock: LocalClock) -> Minute {
  text = @text(column)
  clock.minute(date, text) catch problem {
    fail @mistake(match problem {
      :unreadable => "{column} should be a time such as 07:30, but is \"{text}\""
      :came_twice => "{text} came twice on {date}, when the clocks went back"
      :skipped => "there was no {text} on {date}, when the clocks went forward"
    })
  }
}
