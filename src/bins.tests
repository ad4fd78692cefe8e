import ./samples { march, shift }

fn shares_of(bin: Bin, shifts: [Shift]) -> Text {
  shares = share_all([bin], Timesheet.new(shifts))[0].shares
  shares.map(share => "{share.work.picker} {share.work.minutes} {share.amount}").join(", ")
}

test "a bin is shared by the minutes worked on it, as its crew changes" {
  shifts = [
    shift("Ana", "A", 1, 0, 480),
    shift("Ben", "A", 1, 0, 80),
    shift("Ben", "B", 1, 80, 480),
    shift("Cai", "A", 1, 110, 480),
    shift("Dev", "A", 1, 120, 480),
    shift("Eru", "A", 2, 0, 480),
  ]

  expect shares_of(samples.bin(45.00, "A", 1, 60, 120), shifts)
    == "Ana 60 30.00, Ben 20 10.00, Cai 10 5.00"
}

test "a picker who leaves and comes back has one share" {
  shifts = [shift("Ana", "A", 1, 0, 10), shift("Ben", "A", 1, 0, 60), shift("Ana", "A", 1, 50, 60)]
  expect shares_of(samples.bin(40.00, "A", 1, 0, 60), shifts) == "Ana 20 10.00, Ben 60 30.00"
}

test "odd cents go to those who lost most by rounding, and then by name" {
  bin = samples.bin(25.00, "A", 1, 0, 60)
  expect shares_of(bin, [shift("Ana", "A", 1, 0, 30), shift("Ben", "A", 1, 0, 60)])
    == "Ana 30 8.33, Ben 60 16.67"
  expect shares_of(bin, ["Cai", "Ben", "Ana"].map(name => shift(name, "A", 1, 0, 60)))
    == "Ana 60 8.34, Ben 60 8.33, Cai 60 8.33"
  expect shares_of(bin, ["ana", "Ben", "Cai"].map(name => shift(name, "A", 1, 0, 60)))
    == "Ben 60 8.34, Cai 60 8.33, ana 60 8.33"
}

test "a bin that's left overnight pays for each day's work on it" {
  shifts = [shift("Ana", "A", 1, 420, 960), shift("Ben", "A", 3, 420, 960)]
  expect shares_of(samples.bin(40.00, "A", 1, 930, 2 * 1440 + 430), shifts)
    == "Ana 30 30.00, Ben 10 10.00"
}

test "a bin that nobody worked on is refused" {
  shifts = [shift("Ana", "A", 1, 0, 60)]
  expect shares_of(samples.bin(40.00, "A", 1, 60, 90), shifts) fails NobodyWorked { .. }
  expect shares_of(samples.bin(40.00, "B", 1, 0, 60), shifts) fails NobodyWorked { .. }

  overnight = samples.bin(40.00, "A", 1, 0, 1500)
  expect shares_of(overnight, shifts) fails NobodyWorked { bin: overnight, date: march(2) }
}
