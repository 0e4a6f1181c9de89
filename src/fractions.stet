// Exact positive fractions of any size, so that linking and averaging round nothing.
import big { Integer }
import ./ratios { Ratio }

pub type Fraction { pub readonly numerator: Integer, pub readonly denominator: Integer }
  claim @numerator.value() > 0 and @denominator.value() > 0

pub spec fn Fraction.top(self) -> Int { @numerator.value() }
pub spec fn Fraction.bottom(self) -> Int { @denominator.value() }
internal spec fn Fraction.ratio(self) -> Ratio { Ratio { top: @top(), bottom: @bottom() } }

// Whether this fraction is exactly `top / bottom`.
pub spec fn Fraction.equals(self, top: Int, bottom: Int) -> Bool {
  @top() * bottom == top * @bottom()
}

pub spec fn Fraction.is_sum_of(self, a: Fraction, b: Fraction) -> Bool {
  @equals(a.top() * b.bottom() + b.top() * a.bottom(), a.bottom() * b.bottom())
}

// Whether `rounded` is the whole number nearest to `top / bottom`, with a half going up.
pub spec fn is_rounding(rounded: Int, top: Int, bottom: Int) -> Bool {
  -bottom < 2 * (rounded * bottom - top) <= bottom
}

pub fn Fraction.new(top: Int, bottom: Int = 1) -> Fraction {
  require top > 0, bottom > 0
  claim result.top() == top and result.bottom() == bottom

  Fraction { numerator: Integer.from_int(top), denominator: Integer.from_int(bottom) }
}

pub fn Fraction.plus(self, other: Fraction) -> Fraction {
  claim result.is_sum_of(self, other)

  // A later month's denominator is a multiple of an earlier one's. Without this case, the digits of
  // a long average would pile up.
  if other.denominator.div_rem_floor(@denominator) is some(division)
      and division.remainder.is_zero() {
    numerator = @numerator.mul(division.quotient).add(other.numerator)
    return Fraction { numerator, denominator: other.denominator }
  }

  Fraction {
    numerator: @numerator.mul(other.denominator).add(other.numerator.mul(@denominator)),
    denominator: @denominator.mul(other.denominator),
  }
}

pub fn Fraction.times(self, other: Fraction) -> Fraction {
  claim result.top() == @top() * other.top() and result.bottom() == @bottom() * other.bottom()

  Fraction {
    numerator: @numerator.mul(other.numerator),
    denominator: @denominator.mul(other.denominator),
  }
}

pub fn Fraction.over(self, other: Fraction) -> Fraction {
  claim result.top() == @top() * other.bottom() and result.bottom() == @bottom() * other.top()

  @times(Fraction { numerator: other.denominator, denominator: other.numerator })
}

pub fn Fraction.rounded(self) -> Integer {
  claim result.value() >= 0 and is_rounding(result.value(), @top(), @bottom())

  @numerator.div_rounded(@denominator, :half_up) else panic("a denominator is positive")
}

pub proof fn sums_add_tops(
  a: Fraction,
  b: Fraction,
  sum: Fraction,
  a_top: Int,
  b_top: Int,
  bottom: Int,
) {
  require a.equals(a_top, bottom), b.equals(b_top, bottom), sum.is_sum_of(a, b)
  claim sum.equals(a_top + b_top, bottom)

  prove (sum.top() * bottom) * (a.bottom() * b.bottom())
    == ((a_top + b_top) * sum.bottom()) * (a.bottom() * b.bottom())
}

pub proof fn equal_fractions_round_alike(
  rounded: Int,
  top: Int,
  bottom: Int,
  other_top: Int,
  other_bottom: Int,
) {
  require bottom > 0, other_bottom > 0, top * other_bottom == other_top * bottom
  require is_rounding(rounded, top, bottom)
  claim is_rounding(rounded, other_top, other_bottom)
}
