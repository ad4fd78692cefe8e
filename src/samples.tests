// Short ways to write records in tests. Days are those of March 2027, and the 1st is a Monday.
import time { Date }
import ./bins { Bin }
import ./money { HourlyRate, Price }
import ./rates { Row }
import ./spans { Span }
import ./timesheet { Shift }

pub fn march(day: Int) -> Date { Date.of(2027, 3, day) else panic("March has that day") }

// `start` and `end` are minutes after that day's midnight.
pub fn span(day: Int, start: Int, end: Int) -> Span {
  Span { start: day * 1440 + start, end: day * 1440 + end }
}

pub fn shift(picker: Str, crew: Str, day: Int, start: Int, end: Int) -> Shift {
  Shift {
    picker,
    crew,
    date: march(day),
    midnight: day * 1440,
    span: span(day, start, end),
    line: 0,
  }
}

pub fn bin(price: Price, crew: Str, day: Int, start: Int, end: Int) -> Bin {
  Bin {
    ticket: "1",
    grade: "export",
    price,
    crew,
    first_day: march(day),
    last_day: march(day + (end - 1) / 1440),
    span: span(day, start, end),
    line: 0,
  }
}

pub fn rate(picker: Str, day: Int, dollars: HourlyRate) -> Row {
  Row { picker, from: march(day), rate: dollars }
}

// What a cell can hold and still be blank.
pub table Blank | text: Str {
  empty         | ""
  space         | " "
  tab           | "\t"
  invisible     | "\u{a0}\u{200b}"
}
