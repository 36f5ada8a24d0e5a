// Turns exact prices into what a reader is shown.
import ../share/money { Basis, Currency, plain, signed }
import ./fraction { Fraction, Precision }
import ./rate_sheet { RateSheet }

// A price in the reader's terms, such as "R$ 105.00", or the reason that there isn't one.
pub type Figure = converted(Text) | unconverted(reason: Text)

// A month's rate, such as "USD/BRL 5.25 (spot + 0.25)", or else that it has none.
pub data MonthRate { key text: Text, is_missing: Bool = false }

// Lists each currency that has a spot.
pub fn month_rates(sheet: RateSheet) -> List<MonthRate> {
  Currency.all.filter(currency => sheet.spots.has(currency)).map(currency => {
    rate = sheet.per_dollar(currency) catch missing {
      return MonthRate { text: missing.label(), is_missing: true }
    }

    source = if sheet.premiums.get(currency) is some(premium) {
      "spot {signed(premium)}"
    } else {
      "spot"
    }

    MonthRate { text: "USD/{currency.code} {plain(rate)} ({source})" }
  })
}

// A cent is too coarse for a light unit. Bushels are traded in quarters of one.
pub fn precision_for(sheet: RateSheet, unit: Str) -> Precision {
  if sheet.units.get(unit) is some(kilograms) and kilograms < 50 {
    :ten_thousandths
  } else {
    :hundredths
  }
}

pub fn rounded(sheet: RateSheet, value: Fraction, basis: Basis) -> Text {
  "{basis.currency.symbol} {value.rounded_text(precision_for(sheet, basis.unit))}"
}

// Writes the size of a difference that isn't zero, so that it never looks like zero.
pub fn gap(sheet: RateSheet, difference: Fraction, basis: Basis) -> Text {
  precision = precision_for(sheet, basis.unit)
  size = if difference.is_negative() { difference.scaled(-1, 1) } else { difference }
  least = Fraction(1).scaled(1, precision.scale)
  if size.is_below(least) {
    return "less than {basis.label(least.rounded_text(precision))}"
  }

  basis.label(size.rounded_text(precision))
}
