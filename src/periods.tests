import ./samples { march }

test "a date is in the period that begins on or before it" {
  weeks = Calendar { length: :week, start: march(15) }
  expect "{weeks.period_of(march(each(1..=7)))}" == "2027-03-01 to 2027-03-07"
  expect "{weeks.period_of(march(22))}" == "2027-03-22 to 2027-03-28"

  fortnights = Calendar { length: :fortnight, start: march(3) }
  expect "{fortnights.period_of(march(2))}" == "2027-02-17 to 2027-03-02"
  expect "{Calendar { length: :day, start: march(3) }.period_of(march(2))}" == "2027-03-02"
}
