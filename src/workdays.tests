import ./samples { bin, march, shift }

test "breaks are paid at the piece rate, or at the guarantee if that's higher" {
  expect Workday.new("Ana", march(1), 400, 20, 300.00, 24.00).break_pay == 15.00
  expect Workday.new("Ana", march(1), 400, 20, 300.01, 24.00).break_pay == 15.01
  expect Workday.new("Ana", march(1), 400, 20, 100.00, 24.00).break_pay == 8.00
  expect Workday.new("Ana", march(1), 100, 0, 100.00, 24.00).break_pay == 0.00
}

test "a day has the work in every crew, and its length includes the gaps" {
  sheet = Timesheet.new([
    shift("Ana", "A", 2, 420, 480),
    shift("Ana", "B", 1, 660, 800),
    shift("Ana", "A", 1, 420, 600),
  ])

  shared = bins.share_all([bin(100.00, "A", 1, 420, 500), bin(60.00, "B", 1, 700, 800)], sheet)
  days = all(sheet, shared, 24.00)
  expect days.map(day => (day.date.day, day.worked, day.break_minutes))
    == [(1, 320, 20), (2, 60, 0)]
  expect days.map(day => "{day.bin_pay} {day.break_pay}") == ["160.00 10.00", "0.00 0.00"]
}
