test "the older module prices each grade" {
  expect Older.bin_price("premium") == 52.00
  expect Older.bin_price("Export") == 45.50
  expect Older.bin_price("local") == 38.00
  expect Older.bin_price("juice") == 25.00
}

test "an unknown grade has no price" {
  expect Older.bin_price("gold") fails UnknownGrade {
    known: ["premium", "export", "local", "juice"],
  }
}
