// Turns exact prices into what a reader is shown.
import ../share/money { Basis, Currency, plain, signed }
import ./fraction { Fraction, Precision }
import ./month_factors { MonthFactors }

// A price in the reader's terms, such as "R$ 105.00", or the reason that there isn't one.
pub type Figure = converted(Text) | unconverted(reason: Text)

// A month's rate, such as "USD/BRL 5.25 (spot + 0.25)", or else that it has none.
pub data MonthRate { key text: Text, is_missing: Bool = false }

// Lists each currency that has a spot.
pub fn month_rates(factors: MonthFactors) -> List<MonthRate> {
  Currency.all.filter(currency => factors.spots.has(currency)).map(currency => {
    rate = factors.per_dollar(currency) catch missing {
      return MonthRate { text: missing.label(), is_missing: true }
    }

    source = if factors.premiums.get(currency) is some(premium) {
      "spot {signed(premium)}"
    } else {
      "spot"
    }

    MonthRate { text: "USD/{currency.code} {plain(rate)} ({source})" }
  })
}

// A cent is too coarse for a light unit. Bushels are traded in quarters of one.
pub fn precision_for(factors: MonthFactors, unit: Str) -> Precision {
  if factors.units.get(unit) is some(kilograms) and kilograms < 50 {
    :ten_thousandths
  } else {
    :hundredths
  }
}

pub fn rounded(factors: MonthFactors, value: Fraction, basis: Basis) -> Text {
  "{basis.currency.symbol} {value.rounded_text(precision_for(factors, basis.unit))}"
}

// Writes the size of a margin that isn't zero, so that it never looks like zero.
pub fn margin_text(factors: MonthFactors, margin: Fraction, basis: Basis) -> Text {
  precision = precision_for(factors, basis.unit)
  size = if margin.is_negative() { margin.scaled(-1, 1) } else { margin }
  least = Fraction(1).scaled(1, precision.scale)
  if size.is_below(least) {
    return "less than {basis.label(least.rounded_text(precision))}"
  }

  basis.label(size.rounded_text(precision))
}
