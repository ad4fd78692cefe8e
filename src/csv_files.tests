import ./samples { Blank }

// Each row's line and what `read` finds in it, or else just the line of the mistake and what it is.
fn read_rows(
  text: Str,
  columns: [Str],
  read: fn(CsvFile) -> Text fails Mistake,
) -> List<(Int, Text)> {
  {
    var file = CsvFile.open(text, columns), rows = List<(Int, Text)>()
    while file.next_row() { rows.push((file.line(), read(file))) }
    rows
  } catch mistake {
    [(mistake.line, mistake.message)]
  }
}

fn read_dates(text: Str) -> List<(Int, Text)> {
  read_rows(text, ["date"], file => "{file.date("date")}")
}

// The minutes in a row of date, start and end, or what's wrong with it.
fn read_minutes(row: Str) -> Text {
  found = read_rows("date,start,end\n{row}\n", ["date", "start", "end"], file => {
    date = file.date("date")
    "{file.span(date, date, LocalClock.new()).minutes()}"
  })

  found[0].1
}

test read_minutes {
  "2027-03-01, 7:00 ,09:30"    => "150"
  "2027-03-01,23:00,24:00"     => "60"
  "2027-04-04,01:00,04:00"     => "240"
  "2027-09-26,01:00,04:00"     => "120"
  "2027-04-04,02:30,04:00"     => "02:30 came twice on 2027-04-04, when the clocks went back"
  "2027-09-26,02:30,04:00"     => "there was no 02:30 on 2027-09-26, when the clocks went forward"
  "2027-03-01,09:00,09:00"     => "the end isn't after the start"
  "2027-03-01,22:00,02:00"     => "the end isn't after the start"
  "2027-03-01,09:00,"          => "end is blank"
  "2027-03-01,09:00,24:01"     => `end should be a time such as 07:30, but is "24:01"`
  "2027-03-01,0900,10:00"      => `start should be a time such as 07:30, but is "0900"`
  "2027-03-01,9:5,10:00"       => `start should be a time such as 07:30, but is "9:5"`
  "2027-03-01,\u{1b}[2J,10:00" => "start has a control character in it"
  "2027-02-29,09:00,10:00"     => `date should be a date such as 2027-03-01, but is "2027-02-29"`
  "9999-12-31,09:00,10:00"     => `date should be a date such as 2027-03-01, but is "9999-12-31"`
}

test "a column that's there twice is a mistake" {
  expect CsvFile.open("picker,Picker\n", ["picker"]) fails Mistake {
    line: 1,
    message: "two columns have the same name",
  }
}

test "several columns may have a blank heading" {
  var file = CsvFile.open(",, , ,picker\n,,,,Ana\n", ["picker"])
  expect file.next_row() and file.text("picker") == "Ana"
}

test "a spreadsheet's marks, headings and empty rows are accepted" {
  var file = CsvFile.open("\u{feff}Note, Picker\r\n,\r\nlate,\"Li, Mei\"\r\n", ["picker"])
  expect file.next_row() and file.text("picker") == "Li, Mei" and file.line() == 3
  expect not file.next_row()
}

test "a missing column is a mistake, even with no rows" {
  expect CsvFile.open(each("", "crew\n", " \n,,\n"), ["picker"]) fails Mistake { line: 1, .. }
}

test "a cell is blank if it has only what names ignore" {
  for code in 0..=0x10ffff {
    char = Char.of(u32(code)) else continue
    if names.key("{char}").is_empty() {
      for cell in ["{char}", " {char} \u{200b}"] {
        text = "picker,crew\n\"{cell}\",North\n"
        expect read_rows(text, ["picker"], file => file.text("picker")) == [(2, "picker is blank")]
      }
    }
  }
}

type BlankRow = List<BlankCell> where it.size > 0
type BlankCell = bare(Blank) | quoted(Blank) | two_lines

fn BlankCell.typed(self) -> Text {
  match self {
    :bare(blank) => blank.text
    :quoted(blank) => "\"{blank.text}\""
    :two_lines => "\" \n\""
  }
}

// A good file, and one with each kind of mistake that has a line.
table Sample      | rows: Str {
  good            | "date,note;2027-03-01,wet;2027-03-02,"
  missing_heading | "day,note;2027-03-01,wet"
  shared_heading  | "date,Date;2027-03-01,wet"
  hiding_heading  | "date,\"note\n2027-03-01,wet\";2027-03-02,"
  bad_date        | "date,note;2027-03-01,wet;soon,"
  short_row       | "date,note;2027-03-01,wet;2027-03-02"
  long_row        | "date,note;2027-03-01,wet;,,wet"
  stray_quote     | "date,note;2027-03-01,wet;2027-03-02,we\"t"
}

test "blank rows change nothing but the lines' numbers, whatever their cells and places" (
  blank_rows: [(u8, BlankRow)],
  has_crlf: Bool,
  has_last_ending: Bool,
) {
  ending = if has_crlf { "\r\n" } else { "\n" }
  for sample in Sample.all {
    rows: List<Text> = sample.rows.split(';').map(row => "{row}")
    var text = "", new_lines = Map<Int, Int>(), line = 1
    for at in 0..=rows.size {
      for (place, cells) in blank_rows {
        if Int(place) % (rows.size + 1) == at {
          text.add("{cells.map(cell => cell.typed()).join(",")}{ending}")
        }
      }

      if rows.get(at) is some(row) {
        new_lines[line] = text.count("\n") + 1
        line += row.count("\n") + 1
        text.add("{row}{ending}")
      }
    }

    expect read_dates(if has_last_ending { text } else { text.trim_suffix(ending) })
      == read_dates(rows.join(ending)).map(((old_line, found)) => (new_lines[old_line], found))
  }
}

test "a row that has something in it needs a cell for each heading" {
  expect read_dates("date,note\n{each("2027-03-01", "2027-03-01,wet,", ",,wet")}")
    == [(2, "a row has a different number of cells than the header")]
}
