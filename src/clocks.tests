test "minutes are those that really passed when the clocks changed" {
  clock = LocalClock.new()
  back = Date { year: 2027, month: 4, day: 4 }
  expect clock.minute(back, "04:00") - clock.minute(back, "01:00") == 240
  expect clock.minute(back, "02:30") fails :came_twice

  forward = Date { year: 2027, month: 9, day: 26 }
  expect clock.minute(forward, "04:00") - clock.minute(forward, "01:00") == 120
  expect clock.minute(forward, "02:30") fails :skipped
}

// Shares are found by date, so they rely on a shift's minutes lying within its own day.
test "each day ends at the minute when the next begins" {
  clock = LocalClock.new()
  dates = Date { year: 2026, month: 1, day: 1 }.through(Date { year: 2029, month: 1, day: 1 })
  for at, date in dates {
    start = clock.minute(date, "0:00")
    expect clock.midnight(date) == start and start < clock.minute(date, "24:00")
    if at > 0 { expect clock.minute(dates[at - 1], "24:00") == start }
  }
}
