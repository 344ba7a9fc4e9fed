// For claims: exact fractions, which are never reduced.

pub spec data Fraction { top: Int, bottom: Int }

pub spec fn Fraction.equals(self, other: Fraction) -> Bool {
  @bottom >= 1 and other.bottom >= 1 and @top * other.bottom == other.top * @bottom
}

pub spec fn Fraction.plus(self, other: Fraction) -> Fraction {
  Fraction { top: @top * other.bottom + other.top * @bottom, bottom: @bottom * other.bottom }
}

pub spec fn Fraction.times(self, factor: Int) -> Fraction {
  Fraction { top: @top * factor, bottom: @bottom }
}

// In a sum, a fraction can stand in for one that it equals.
pub proof fn substitute(sum: Fraction, a: Fraction, same: Fraction, b: Fraction) {
  require sum.equals(a.plus(b)), a.equals(same), b.bottom >= 1
  claim sum.equals(same.plus(b))
}

// Adding two multiples of a fraction, one after the other, adds one multiple of it.
pub proof fn collect(
  sum: Fraction,
  before: Fraction,
  start: Fraction,
  b: Fraction,
  m: Int,
  n: Int,
) {
  require before.equals(start.plus(b.times(m))), sum.equals(before.plus(b.times(n)))
  require start.bottom >= 1, b.bottom >= 1
  claim sum.equals(start.plus(b.times(m + n)))
}
