// All money is in one currency, to two decimal places.
pub type Money = Decimal(2)

// A sum that a request may name.
pub type Amount = Money where 0 <= it <= 1_000_000_000
pub type PositiveAmount = Money where 0 < it <= 1_000_000_000
