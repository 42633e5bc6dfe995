// All money is in one currency, to two decimal places.
pub type Money = Decimal(2)

// A sum that a request may name.
pub type Amount = Money where 0 <= it <= 1_000_000_000
pub type PositiveAmount = Money where 0 < it <= 1_000_000_000

// Divides `amount` in proportion to `parts`, as when an employer pays part of what several hosts
// are owed, or takes one fee from what it pays them.
pub fn share_out(amount: Money, parts: [Money]) -> List<Money> {
  require parts.all(part => part >= 0) and 0 <= amount <= parts.sum()

  // No cent is lost or made up, and nobody's share is negative or more than their part.
  claim result.size == parts.size and result.sum() == amount
  claim every i in 0..parts.size { 0 <= result[i] <= parts[i] }

  // Each share is less than a cent from its exact proportion.
  spec whole = parts.sum(part => part.units)
  claim every i in 0..parts.size {
    whole == 0
      or (result[i].units - 1) * whole
        < amount.units * parts[i].units
        < (result[i].units + 1) * whole
  }

  if amount == 0 { return List.filled(parts.size, amount) }
  amount.split_by_weights(parts.map(part => part.units)) else panic("some part is positive")
}
