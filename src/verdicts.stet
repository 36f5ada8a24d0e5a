// How a bid and an offer compare, in words for one reader.
import ../share/money { Basis }
import ../share/ticket { Ticket }
import ./figures
import ./matching
import ./rate_sheet { RateSheet }

pub data Verdict { is_met: Bool, text: Text }

pub fn Verdict.new(sheet: RateSheet, bid: Ticket, offer: Ticket, wanted: Basis) -> Verdict {
  margin = matching.margin(sheet, bid, offer) catch missing {
    return Verdict { is_met: false, text: missing.label() }
  }

  if margin.is_zero() { return Verdict { is_met: true, text: "Meets exactly" } }

  // A reader whose currency has no rate still gets the answer, in the bid's terms.
  gap = figures.gap(sheet, sheet.convert(margin, bid.price.basis(), wanted), wanted) catch _ {
    figures.gap(sheet, margin, bid.price.basis())
  }

  is_met = not margin.is_negative()
  Verdict { is_met, text: if is_met { "Meets by {gap}" } else { "Short by {gap}" } }
}
