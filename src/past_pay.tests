import ./samples { march }

fn payment(day: Int, bins: Money, breaks: Money, top_up: Money) -> Payment {
  Payment { picker: "Ana", date: march(day), pay: Pay { bins, breaks, top_up } }
}

fn totals(whole: Payment, alone: [Payment]) -> List<Text> {
  divide(whole, alone).map(part => "{part.pay.total()}")
}

test "the rest of a run goes to its periods in order, up to their own top-ups" {
  alone = [payment(1, 10.00, 4.00, 30.00), payment(2, 90.00, 4.00, 0), payment(3, 0, 0, 24.00)]
  expect totals(payment(1, 100.00, 8.00, 0), alone) == ["14.00", "94.00", "0.00"]
  expect totals(payment(1, 100.00, 8.01, 0), alone) == ["14.01", "94.00", "0.00"]
  expect totals(payment(1, 100.00, 8.00, 35.00), alone) == ["44.00", "94.00", "5.00"]
  expect totals(payment(1, 100.00, 8.00, 54.02), alone) == ["44.00", "94.00", "24.02"]
}

test "a run that paid less than its periods' bins and breaks can't be divided" {
  alone = [payment(1, 52.00, 0, 0), payment(2, 0, 4.00, 92.00)]
  expect divide(payment(1, 52.00, 3.99, 0), alone) fails glue.LibraryError { .. }
}
