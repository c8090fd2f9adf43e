// Exact fractions, which let a claim state a formula as it's written in a textbook.

// Denominators have to be positive, so only divide by a positive fraction.
pub spec data Fraction { numerator: Int, denominator: Int }

pub spec fn ratio(numerator: Int, denominator: Int) -> Fraction {
  Fraction { numerator, denominator }
}

pub spec fn whole(n: Int) -> Fraction { ratio(n, 1) }

pub spec fn Fraction.plus(self, other: Fraction) -> Fraction {
  ratio(
    @numerator * other.denominator + other.numerator * @denominator,
    @denominator * other.denominator,
  )
}

pub spec fn Fraction.minus(self, other: Fraction) -> Fraction {
  @plus(ratio(-other.numerator, other.denominator))
}

pub spec fn Fraction.times(self, other: Fraction) -> Fraction {
  ratio(@numerator * other.numerator, @denominator * other.denominator)
}

pub spec fn Fraction.over(self, other: Fraction) -> Fraction {
  @times(ratio(other.denominator, other.numerator))
}

pub spec fn Fraction.is_at_least(self, other: Fraction) -> Bool {
  @numerator * other.denominator >= other.numerator * @denominator
}
