// The hourly guarantee, which changes by date and by picker.
import time { Date }
import ./money { HourlyRate }
import ./timesheet { Shift }

// Stands in for a picker in the rows that set the general rate. No real name is blank.
pub const everyone = ""

pub data Row { picker: Text, from: Date, rate: HourlyRate }

pub type Rates { pub readonly rows: List<Row> }
  // They're in order of picker and then of date, with no two for the same picker and date.
  claim every i in 0..@rows.size {
    every j in 0..i {
      (@rows[j].picker, @rows[j].from) < (@rows[i].picker, @rows[i].from)
    }
  }

pub spec fn has_no_date_twice(rows: [Row]) -> Bool {
  every i in 0..rows.size {
    every j in 0..i {
      rows[i].picker != rows[j].picker or rows[i].from != rows[j].from
    }
  }
}

pub fn Rates.new(rows: [Row]) -> Rates {
  proved require has_no_date_twice(rows)
  claim is_permutation(result.rows, rows)

  Rates { rows: rows.sorted_by(row => (row.picker[..], row.from)) }
}

const earliest_date = Date { year: 0, month: 1, day: 1 }

// One rate for everyone, on every date.
pub fn Rates.flat(rate: HourlyRate) -> Rates {
  claim every picker: Text {
    every date: Date {
      result.general(date) == rate and result.guarantee(picker, date) == rate
    }
  }

  Rates { rows: [Row { picker: everyone, from: earliest_date, rate }] }
}

// A row holds from its own date until that of the same picker's next row.
pub spec fn Rates.holds(self, row: Row, date: Date) -> Bool {
  row.from <= date
    and not any next in @rows { next.picker == row.picker and row.from < next.from <= date }
}

pub spec fn Row.is_for(self, picker: Str) -> Bool { @picker == everyone or @picker == picker }

// The rate that's set on this date by the rows with just this name.
fn Rates.set_for(self, name: Str, date: Date) -> HourlyRate? {
  claim (result is none) == every row in @rows { row.picker != name or date < row.from }
  claim every row in @rows {
    if row.picker == name and @holds(row, date) { result == row.rate }
  }

  claim if result is some(rate) {
    any row in @rows {
      row.picker == name and @holds(row, date) and row.rate == rate
    }
  }

  begun = @rows.partition_point(row => (row.picker[..], row.from) <= (name, date))
  latest = try @rows[..begun].last()
  if latest.picker == name { latest.rate } else { none }
}

pub fn Rates.general(self, date: Date) -> HourlyRate? {
  claim (result is none) == every row in @rows { row.picker != everyone or date < row.from }
  claim if result is some(rate) { @is_guarantee(rate, everyone, date) }

  @set_for(everyone, date)
}

pub spec fn Rates.cover(self, shifts: [Shift]) -> Bool {
  every shift in shifts { @general(shift.date) is not none }
}

// It's the highest rate of the rows that hold for this picker on this date.
pub spec fn Rates.is_guarantee(self, rate: HourlyRate, picker: Str, date: Date) -> Bool {
  opaque
  (any row in @rows {
    row.is_for(picker) and @holds(row, date) and row.rate == rate
  })
    and every row in @rows {
      if row.is_for(picker) and @holds(row, date) { row.rate <= rate }
    }
}

pub fn Rates.guarantee(self, picker: Str, date: Date) -> HourlyRate? {
  // Everyone has a guarantee once there's a general rate, and nobody can be put on less.
  claim if @general(date) is some(general) {
    result is some(rate) and rate >= general
  } else {
    result is none
  }

  claim if result is some(rate) { @is_guarantee(rate, picker, date) }

  general = try @general(date)
  if @set_for(picker, date) is some(own) { max(general, own) } else { general }
}

// Returns each of them once, in order of name.
pub fn Rates.pickers_without_shifts(self, shifts: [Shift]) -> List<Text> {
  worked = Set.of(shifts.map(shift => shift.picker))
  named = Set.of(@rows.map(row => row.picker))
  named.keys().filter(picker => picker != everyone and not worked.has(picker))
}
