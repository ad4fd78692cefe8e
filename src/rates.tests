import ./samples { march, rate }

fn guarantees(rates: Rates, picker: Str) -> List<HourlyRate?> {
  [1, 2, 3, 4, 5].map(day => rates.guarantee(picker, march(day)))
}

test "a row holds from its date until the next, whether that's a rise or a fall" {
  rates = Rates.new([rate(everyone, 5, 23.00), rate(everyone, 2, 24.00), rate(everyone, 4, 25.00)])
  expect guarantees(rates, "Ana") == [none, 24.00, 24.00, 25.00, 23.00]
}

test "a picker's guarantee is the higher of the general rate and their own" {
  rates = Rates.new([
    rate("Ben", 4, 20.00),
    rate(everyone, 2, 24.00),
    rate("Ben", 1, 26.00),
    rate("Dee", 3, 30.00),
    rate(everyone, 5, 19.00),
  ])

  expect guarantees(rates, "Ben") == [none, 26.00, 26.00, 24.00, 20.00]
  expect guarantees(rates, "Dee") == [none, 24.00, 30.00, 30.00, 30.00]
  expect guarantees(rates, each("Ana", "Cai", "Eru")) == [none, 24.00, 24.00, 24.00, 19.00]
}

test "a flat rate holds on every date" (date: Date) {
  expect Rates.flat(24.00).guarantee("Ana", date) == 24.00
}
