import ./testing/calculator { read_digits }

fn ratio(top: Int, bottom: Int) -> Fraction { Fraction(1).scaled(top, bottom) }

test "three thirds make exactly one" {
  third = ratio(1, 3)
  expect third.plus(third).plus(third).minus(Fraction(1)).is_zero()
  expect Fraction(0.3333).is_below(third) and not third.is_below(ratio(2, 6))
}

test "a half rounds away from zero, and anything less doesn't" {
  expect Fraction(1.005).rounded_text(:hundredths) == "1.01"
  expect Fraction(-1.005).rounded_text(:hundredths) == "−1.01"
  expect ratio(1_004_999_999, 1_000_000_000).rounded_text(:hundredths) == "1.00"
  expect Fraction(-0.004).rounded_text(:hundredths) == "0.00"
  expect ratio(2, 3).rounded_text(:ten_thousandths) == "0.6667"
}

test "an unrounded figure shows its true digits, and says if there are more" {
  expect Fraction(1975).exact_text() == "1,975.00"
  expect ratio(1, 8).exact_text() == "0.1250"
  expect ratio(1, 64).exact_text() == "0.015625"
  expect ratio(2, 3).exact_text() == "0.666666…"
  expect ratio(-1, 3_000_000).exact_text() == "−0.000000…"
}

test "a figure can outgrow an Int" {
  huge = ratio(1_000_000_000_000_000, 1).scaled(1_000_000_000, 3)
  expect huge.rounded_text(:hundredths) == "333,333,333,333,333,333,333,333.33"
}

// These are small enough for the test below to check in plain Ints.
type Top = Int where -1_000_000_000_000 <= it <= 1_000_000_000_000
type Bottom = Int where 1 <= it <= 1_000_000_000

test "a rounded figure is written with the sign and the digits that it was rounded to" (
  top: Top,
  bottom: Bottom,
  precision: Precision,
) {
  size = (2 * top.abs() * precision.scale + bottom) / (2 * bottom)
  expect read_digits(ratio(top, bottom).rounded_text(precision))
    == (Integer.from_int(if top < 0 { -size } else { size }), precision.decimals)
  expect precision.scale == 10.pow(precision.decimals)
}
