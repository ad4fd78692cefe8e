import ./rates { everyone }
import ./samples { march, rate, shift }

test "all of a run has the general rate on the earliest date that anyone worked in it" {
  given = Rates.new([
    rate(everyone, 1, 23.00),
    rate(everyone, 2, 24.00),
    rate(everyone, 3, 27.00),
    rate(everyone, 10, 20.00),
    rate("Ben", 1, 30.00),
  ])

  shifts = [("Ana", 3), ("Ana", 9), ("Ben", 2), ("Ben", 10)].map(
    ((picker, day)) => shift(picker, "A", day, 420, 480)
  )
  weekly = RunRates.new(given, shifts, Calendar { length: :week, start: march(1) })
  daily = Calendar { length: :day, start: march(1) }
  expect [2, 3, 9, 10].map(day => "{weekly.during(daily.period_of(march(day)))}")
    == ["24.00", "24.00", "27.00", "27.00"]
}
