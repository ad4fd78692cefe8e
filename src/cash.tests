import ./bins
import ./money { HourlyRate, Price }
import ./periods { Calendar }
import ./rates { Rates }
import ./samples { bin, march, shift }
import ./timesheet { Timesheet }

// The pay for a day on which Ana fills one bin by herself.
fn one_bin(price: Price, minutes: Int, rate: HourlyRate) -> CashPay {
  sheet = Timesheet.new([shift("Ana", "A", 1, 0, minutes)])
  shared = bins.share_all([bin(price, "A", 1, 0, minutes)], sheet)
  calendar = Calendar { length: :day, start: march(1) }
  CashPay.new(top_ups.from_records(sheet, shared, calendar, Rates.flat(rate))[0])
}

test "a total goes to the nearest ten cents, and five cents goes up" {
  expect one_bin(17.30, 30, 24.00).total == 17.30
  expect one_bin(17.31, 30, 24.00).total == 17.30
  expect one_bin(17.34, 30, 24.00).total == 17.30
  expect one_bin(22.65, 30, 24.00).total == 22.70
  expect one_bin(22.75, 30, 24.00).total == 22.80
  expect one_bin(99.99, 30, 24.00).total == 100.00
}

test "a total that was topped up is never rounded down" {
  expect one_bin(0.00, 60, 24.00).total == 24.00
  expect one_bin(0.00, 60, 24.01).total == 24.10
  expect one_bin(0.00, 1, 0.01).total == 0.10
}

test "a total with no top-up may be rounded down to the guarantee, but not past it" {
  expect one_bin(24.04, 60, 24.00).total == 24.00
  expect one_bin(24.04, 60, 24.01).total == 24.10

  // The guarantee is a sixtieth of a cent more than 40 cents.
  expect one_bin(0.44, 1, 24.01).total == 0.50
}

test "a sum keeps each period's rounding, and isn't rounded again" {
  gross = CashPay.sum(List.filled(4, one_bin(17.34, 30, 24.00)))
  expect gross.due == Pay { bins: 69.36 }
  expect gross.rounding == -0.16 and gross.total == 69.20
}
