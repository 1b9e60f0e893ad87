// Parts of a whole, as weights and as percentages.

pub type Amount = Int where it >= 0
pub type Hundredths = Decimal(2)
pub type Percent = Hundredths where 0 <= it <= 100

// A Percent's units are hundredths of a percent, so 100% is this many.
pub const hundredths_in_whole = 10_000

// Splits `total` into whole shares that are in proportion to `weights`. What one share loses to
// rounding is carried into the next. Everything that's scaled goes through here, so that rounding
// never makes or loses weight.
pub fn apportion(total: Amount, weights: [Amount]) -> List<Amount> {
  require total == 0 or weights.sum() > 0
  claim result.size == weights.size
  claim result.sum() == total
  claim every i in 0..weights.size { is_fair_share(result[i], total, weights[i], weights.sum()) }
  claim if total <= weights.sum() {
    every i in 0..weights.size { result[i] <= weights[i] }
  }

  whole = weights.sum()
  if total == 0 { return weights.map(_ => 0) }

  // Starting from a half rounds each running total to the nearest unit, so no line is favored.
  var shares = List<Amount>(), carry: i128 = whole / 2
  for at, weight in weights {
    invariant 0 <= carry < whole
    invariant shares.sum() * whole + carry == total * weights[..at].sum() + whole / 2

    due = i128(total) * weight + carry
    shares.push(Int(due / whole))
    carry = due % whole
  }

  shares
}

// A share is less than one unit from its exact value, which is `total * weight / whole`.
pub spec fn is_fair_share(share: Int, total: Int, weight: Int, whole: Int) -> Bool {
  if whole == 0 { share == 0 } else { (share * whole - total * weight).abs() < whole }
}

pub fn percent_of(part: Amount, whole: Amount) -> Hundredths {
  Hundredths.units(share_of(hundredths_in_whole, part, whole))
}

// `amount * part / whole`, with a half rounded up.
pub fn share_of(amount: Amount, part: Amount, whole: Amount) -> Int {
  require part <= whole

  if whole == 0 { 0 } else { amount.mul_div(part, whole, :half_up) else never }
}

expect apportion(100, [1, 1, 1]) == [33, 34, 33]
expect apportion(7, [0, 5, 0, 2]) == [0, 5, 0, 2]
expect apportion(0, [0, 0]) == [0, 0]
expect apportion(4_000_000_000_000, [3_000_000_000_000, 9_000_000_000_000])[0] == 1_000_000_000_000
expect percent_of(0, 0) == 0
