test "the older module prices each grade" {
  expect Older.bin_price("premium") == 52.00
  expect Older.bin_price("Export") == 45.50
  expect Older.bin_price("local") == 38.00
  expect Older.bin_price("juice") == 25.00
}

test "an unknown grade has no price" {
  expect Older.bin_price("gold") fails UnknownGrade {
    known: ["premium", "export", "local", "juice"],
  }
}

test "a pay run comes back in dollars and cents" {
  shifts =
    ["Ana", "Hēmi", "Mele"].map(picker => CrewTime { picker, crew: "A", day: 1, minutes: 240 })
  paid = Older.pay_run(shifts, [FullBin { grade: "juice", crew: "A", day: 1 }], 23.95)
  expect paid.size == 3 and paid["Hēmi"] == Pay { bins: 8.33, breaks: 3.99, top_up: 83.48 }
}
