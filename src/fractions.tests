type Positive = Int where it > 0

fn thousandths(fraction: Fraction) -> Int? { fraction.times(Fraction(1000)).rounded().to_int() }

test "fractions are added and divided exactly" {
  expect thousandths(Fraction(1, 3).plus(Fraction(1, 3))) == 667
  expect thousandths(Fraction(1, 3).plus(Fraction(1, 6))) == 500
  expect thousandths(Fraction(1, 3).plus(Fraction(1, 4))) == 583
  expect thousandths(Fraction(1, 3).over(Fraction(8, 3))) == 125
}

test "a half is rounded up" {
  expect Fraction(5, 2).rounded().to_int() == 3
  expect Fraction(2_499_999, 1_000_000).rounded().to_int() == 2
}

test "dividing undoes multiplying, however large the numbers" (
  n: Positive,
  top: Positive,
  bottom: Positive,
) {
  factor = Fraction(top, bottom)
  expect Fraction(n).times(factor).times(factor).over(factor).over(factor).rounded().to_int() == n
}
