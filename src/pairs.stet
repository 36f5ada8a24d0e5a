// How a bid and an offer compare, in words for one reader.
import ../share/money { Basis, Millionths }
import ../share/terms { Weight }
import ../share/ticket { Ticket }
import ./figures
import ./fraction { Fraction }
import ./listings { Listing }
import ./matching
import ./rate_sheet { RateSheet }
import ./viewpoint { Viewpoint }

pub data Verdict { is_met: Bool, text: Text }
pub data Pair { bid: Listing, offer: Listing, verdict: Verdict }

pub fn Pair.new(reader: Viewpoint, bid: Listing, offer: Listing) -> Pair {
  verdict = Verdict(reader.sheet, bid.ticket, offer.ticket, reader.terms.basis())
  Pair { bid, offer, verdict }
}

fn Verdict.new(sheet: RateSheet, bid: Ticket, offer: Ticket, wanted: Basis) -> Verdict {
  margin = matching.margin(sheet, bid, offer) catch missing {
    return Verdict { is_met: false, text: missing.label() }
  }

  if margin.is_zero() { return Verdict { is_met: true, text: "Meets exactly" } }

  // A reader whose currency has no rate still gets the answer, in the bid's terms.
  gap = figures.gap(sheet, sheet.convert(margin, bid.price.basis(), wanted), wanted) catch _ {
    figures.gap(sheet, margin, bid.price.basis())
  }

  is_met = not margin.is_negative()
  Verdict { is_met, text: if is_met { "Meets by {gap}" } else { "Short by {gap}" } }
}

// Pairs are ranked by their margin in dollars per kilogram, so that everyone gets the same order.
// A margin whose currency has no rate is ranked as it stands. This figure is never shown.
pub fn width_of(sheet: RateSheet, bid: Ticket, offer: Ticket) -> Fraction? {
  margin = matching.margin(sheet, bid, offer) catch _ { return none }
  per_kilogram = margin.scaled(Weight(1).units, (try sheet.units.get(bid.price.unit)).units)
  per_dollar = sheet.per_dollar(bid.price.currency) catch _ { return per_kilogram }
  per_kilogram.scaled(Millionths(1).units, per_dollar.units)
}

// Pairs `listing` with each of `others` that's on the other side of its month. The widest margin
// comes first, and those that can't be compared come last.
pub fn pairs_with(reader: Viewpoint, listing: Listing, others: [Listing]) -> List<Pair> {
  var ranked = List<(Fraction, Pair)>(), unknown = List<Pair>()
  for other in others {
    if other.ticket.side == listing.ticket.side or other.ticket.month != listing.ticket.month {
      continue
    }

    pair = if other.ticket.side is :bid {
      Pair(reader, other, listing)
    } else {
      Pair(reader, listing, other)
    }

    match width_of(reader.sheet, pair.bid.ticket, pair.offer.ticket) {
      some(width) => ranked.push((width, pair))
      none => unknown.push(pair)
    }
  }

  ranked.sort_with((a, b) => b.0.is_below(a.0))
  ranked.map(((_, pair)) => pair) + unknown
}
