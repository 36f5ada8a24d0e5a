// Exact fractions of any size. Every conversion is done in these, so nothing is lost until a figure
// is written out.
import big { Integer }
import ../share/money { TenThousandths }

// It isn't kept in lowest terms, so compare two with `is_below`, and not with `==`.
pub type Fraction { numerator: Integer, denominator: Integer }
  claim @denominator.value() > 0

pub spec fn Fraction.top(self) -> Int { @numerator.value() }
pub spec fn Fraction.bottom(self) -> Int { @denominator.value() }

pub fn Fraction.new(amount: TenThousandths) -> Fraction {
  claim result.top() == amount.units and result.bottom() == 10_000

  Fraction { numerator: Integer.from_int(amount.units), denominator: Integer.from_int(10_000) }
}

pub fn Fraction.scaled(self, times: Int, over: Int) -> Fraction {
  require over > 0
  claim result.top() == @top() * times and result.bottom() == @bottom() * over

  Fraction { numerator: @numerator.mul_int(times), denominator: @denominator.mul_int(over) }
}

pub fn Fraction.plus(self, other: Fraction) -> Fraction {
  claim result.top() == @top() * other.bottom() + other.top() * @bottom()
  claim result.bottom() == @bottom() * other.bottom()

  Fraction {
    numerator: @numerator.mul(other.denominator).add(other.numerator.mul(@denominator)),
    denominator: @denominator.mul(other.denominator),
  }
}

pub fn Fraction.minus(self, other: Fraction) -> Fraction {
  claim result.top() == @top() * other.bottom() - other.top() * @bottom()
  claim result.bottom() == @bottom() * other.bottom()

  @plus(other.scaled(-1, 1))
}

pub fn Fraction.is_negative(self) -> Bool {
  claim result == (@top() < 0)

  @numerator.sign() < 0
}

pub fn Fraction.is_zero(self) -> Bool {
  claim result == (@top() == 0)

  @numerator.is_zero()
}

pub fn Fraction.is_below(self, other: Fraction) -> Bool {
  claim result == (@top() * other.bottom() < other.top() * @bottom())

  @numerator.mul(other.denominator).compare(other.numerator.mul(@denominator)) < 0
}

// How many decimals a figure is written with.
pub table Precision | decimals: Int | scale: Int {
  hundredths        | 2             | 100
  ten_thousandths   | 4             | 10_000
  millionths        | 6             | 1_000_000
}

// Returns the nearest count of hundredths or the like. A half rounds away from zero.
fn Fraction.rounded(self, precision: Precision) -> Integer {
  spec twice_error = 2 * (result.value() * @bottom() - @top() * precision.scale)
  claim -@bottom() <= twice_error <= @bottom()
  claim if twice_error == @bottom() { @top() > 0 }
  claim if twice_error == -@bottom() { @top() < 0 }

  @numerator.mul_int(precision.scale).div_rounded(@denominator, :half_up)
    else panic("a denominator is positive")
}

// A figure that's shown is text, which can't be computed with.
pub fn Fraction.rounded_text(self, precision: Precision) -> Text {
  count = @rounded(precision)
  written(count.negative, count, precision)
}

// The figure that `rounded_text` writes, for a ticket's price. It's none if that's too large.
pub fn Fraction.nearest_amount(self, precision: Precision) -> TenThousandths? {
  require precision != :millionths
  claim result?.units == @nearest_units(precision)
    or (result is none and @nearest_units(precision).abs() > Int.max_value())

  count = @rounded(precision)
  prove count.value().abs() == (2 * @top().abs() * precision.scale + @bottom()) / (2 * @bottom())
  units = count.mul_int(10_000 / precision.scale)
  prove units.value() == @nearest_units(precision)
  TenThousandths.units(try units.to_int())
}

// The same figure, as a count of ten-thousandths.
pub spec fn Fraction.nearest_units(self, precision: Precision) -> Int {
  opaque

  size = (2 * @top().abs() * precision.scale + @bottom()) / (2 * @bottom())
  (if @top() < 0 { -size } else { size }) * (if precision is :hundredths { 100 } else { 1 })
}

// Rounds to the decimals that a ticket's price can have. It's none if that's too large.
pub fn Fraction.to_amount(self, rounding: Round) -> TenThousandths? {
  count = @numerator.mul_int(10_000).div_rounded(@denominator, rounding)
    else panic("a denominator is positive")
  TenThousandths.units(try count.to_int())
}

// Writes the figure without rounding it. If it goes on past six decimals, it ends in "…".
pub fn Fraction.exact_text(self) -> Text {
  division = @numerator.mul_int(Precision.millionths.scale).div_rem_truncated(@denominator)
    else panic("a denominator is positive")
  digits = written(@is_negative(), division.quotient, :millionths)
  if not division.remainder.is_zero() { return "{digits}…" }
  digits.strip_suffix("0000") else digits.strip_suffix("00") else digits
}

fn written(is_negative: Bool, count: Integer, precision: Precision) -> Text {
  digits = count.magnitude.decimal().pad_start(precision.decimals + 1, fill: '0')
  point = digits.size - precision.decimals
  sign = if is_negative { "−" } else { "" }
  "{sign}{digits[..point].with_commas()}.{digits[point..]}"
}
