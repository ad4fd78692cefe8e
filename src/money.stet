// Amounts in New Zealand dollars. The upper limits only keep the arithmetic far from overflow.
// older.py checks the older module's amounts against the same ranges.

pub type Money = Decimal(2)
pub type Price = Money where 0 <= it <= 1_000_000
pub type HourlyRate = Money where 0 < it <= 1_000_000
pub type Earnings = Money where it >= 0

// Pay for some minutes at an hourly rate, rounded up to the cent.
pub fn wages(rate: HourlyRate, minutes: Int) -> Earnings {
  require minutes >= 0
  claim (result.units - 1) * 60 < rate.units * minutes <= result.units * 60

  Money.units((rate.units * minutes).ceil_div(60))
}

test wages {
  23.95, 0  => 0.00
  23.95, 1  => 0.40
  23.95, 10 => 4.00
  23.95, 60 => 23.95
}
