// A reader's calculator, for checking what's shown. It shares no code with Fraction.
import big { Integer }

pub data Ratio { top: Integer, bottom: Integer }

pub fn Ratio.new(figure: Str) -> Ratio {
  (count, decimals) = read_digits(figure)
  Ratio { top: count, bottom: Integer.from_int(10).pow(decimals) }
}

// `sign` is the key that's pressed, such as "×".
pub fn Ratio.apply(self, sign: Str, other: Ratio) -> Ratio {
  (left, right, bottom) =
    (@top.mul(other.bottom), other.top.mul(@bottom), @bottom.mul(other.bottom))
  match sign {
    "+" => Ratio { top: left.add(right), bottom }
    "−" => Ratio { top: left.sub(right), bottom }
    "×" => Ratio { top: @top.mul(other.top), bottom }
    "÷" if other.top.sign() > 0 => Ratio { top: left, bottom: right }
    else => panic("a calculator can't do {sign} {other.top}")
  }
}

pub fn Ratio.compare(self, other: Ratio) -> Int { @apply("−", other).top.sign() }
pub fn Ratio.abs(self) -> Ratio { Ratio { ..self, top: @top.abs() } }

// The figure is this exactly, or else has its sign and first six decimals, and then "…".
pub fn Ratio.is_written_as(self, figure: Str) -> Bool {
  digits = figure.strip_suffix("…") else return @compare(Ratio(figure)) == 0
  left_out = @abs().apply("−", Ratio(digits).abs())
  digits.starts_with("−") == @top.negative
    and left_out.top.sign() > 0
    and left_out.compare(Ratio("0.000001")) < 0
}

// A half rounds away from zero.
pub fn Ratio.rounds_to(self, figure: Str, decimals: Size) -> Bool {
  shifted = @abs().apply("×", Ratio("1{"0".repeat(decimals)}")).apply("+", Ratio("0.5"))
  size = shifted.top.div_rem_floor(shifted.bottom)?.quotient else panic("its bottom is positive")
  read_digits(figure) == (if @top.negative { size.neg() } else { size }, decimals)
}

// Reads a figure as a count of its last decimal, so "−1,234.50" has −123,450 and 2 decimals.
pub fn read_digits(figure: Str) -> (Integer, Size) {
  (whole, some(decimals)) = figure.cut('.') else return read_digits("{figure}.")
  digits = "{whole.replace(",", "").replace("−", "-")}{decimals}"
  (Integer.parse_decimal(digits) else panic("{figure} isn't a figure"), decimals.size)
}
