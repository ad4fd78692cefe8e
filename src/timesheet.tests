import ./samples { shift }

test "a picker may join a crew at the minute when they leave another" {
  expect Timesheet.new([shift("Ana", "B", 1, 60, 90), shift("Ana", "A", 1, 0, 60)]).shifts.size == 2
}

test "a picker can't be in two crews at once, even for a minute" {
  earlier = shift("Ana", "A", 1, 0, 61)
  later = shift("Ana", "B", 1, 60, 90)
  expect Timesheet.new([later, shift("Ben", "A", 1, 30, 40), earlier]) fails Clash {
    earlier,
    later,
  }
}

test "a row that's entered twice is refused" {
  expect Timesheet.new([shift("Ana", "A", 1, 0, 60), shift("Ana", "A", 1, 0, 60)]) fails Clash {
    ..,
  }
}

type Few = Int where 0 <= it <= 7

test "a timesheet is refused just when a minute is counted twice" (rows: List<(Bool, Few, Few)>) {
  var shifts = List<Shift>(), counted = Set<(Text, Int)>(), is_counted_twice = false
  for (is_ana, start, extra) in rows {
    picker = if is_ana { "Ana" } else { "Ben" }
    shifts.push(shift(picker, "crew {extra}", 1, start * 3, start * 3 + extra + 1))
    for minute in start * 3..=start * 3 + extra {
      if not counted.add((picker, minute)) { is_counted_twice = true }
    }
  }

  if is_counted_twice {
    expect Timesheet.new(shifts) fails Clash { .. }
  } else {
    expect Timesheet.new(shifts).shifts.size == shifts.size
  }
}
