import ./periods { Length }
import ./samples { march }

// Eight paid hours, for which the guarantee is $192.
fn full_day(picker: Str, day: Int, bin_pay: Earnings) -> Workday {
  Workday.new(picker, march(day), 460, 20, bin_pay, 24.00)
}

fn top_ups(days: [Workday], length: Length) -> List<Text> {
  by_period(days, Calendar { length, start: march(1) }).map(pay => "{pay.top_up}")
}

test "a top-up covers the breaks as well as the work" {
  expect top_ups([full_day("Ana", 1, 0.00)], :day) == ["184.00"]
  expect top_ups([full_day("Ana", 1, 183.99)], :day) == ["0.01"]
  expect top_ups([full_day("Ana", 1, 184.00)], :day) == ["0.00"]
}

test "a good period never offsets a poor one" {
  days = [full_day("Ana", 6, 100.00), full_day("Ana", 7, 230.00), full_day("Ana", 8, 900.00)]
  expect top_ups(days, :day) == ["84.00", "0.00", "0.00"]
  expect top_ups(days, :week) == ["36.00", "0.00"]
  expect top_ups(days, :fortnight) == ["0.00"]
}

test "one picker's good day doesn't offset another's poor one" {
  expect top_ups([full_day("Ana", 1, 900.00), full_day("Ben", 1, 100.00)], :week)
    == ["0.00", "84.00"]
}

test "a period guarantees each day at its own rate, and rounds up once" {
  // A minute is worth 40.02 cents on the first day, and 45.02 on the second.
  days = [
    Workday.new("Ana", march(1), 1, 0, 0.00, 24.01),
    Workday.new("Ana", march(2), 1, 0, 0.00, 27.01),
  ]

  expect top_ups(days, :day) == ["0.41", "0.46"]
  expect top_ups(days, :week) == ["0.86"]
}
