// Amounts in New Zealand dollars. The upper limits only keep the arithmetic far from overflow.

pub type Money = Decimal(2)
pub type Price = Money where 0 <= it <= 1_000_000
pub type HourlyRate = Money where 0 < it <= 1_000_000
