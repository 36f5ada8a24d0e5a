// Turns exact prices into what a reader is shown.
import ../share/money { Basis }
import ./fraction { Fraction, Precision }
import ./rate_sheet { RateSheet }

// A price in the reader's terms, such as "R$ 105.00", or the reason that there isn't one.
pub type Figure = converted(Text) | unconverted(reason: Text)

// A cent is too coarse for a light unit. Bushels are traded in quarters of one.
fn precision_for(sheet: RateSheet, unit: Str) -> Precision {
  if sheet.units.get(unit) is some(kilograms) and kilograms < 50 {
    :ten_thousandths
  } else {
    :hundredths
  }
}

pub fn rounded(sheet: RateSheet, value: Fraction, basis: Basis) -> Text {
  "{basis.currency.symbol} {value.rounded_text(precision_for(sheet, basis.unit))}"
}
