// The ticket that answers a colleague's post at its own price, in the reader's terms.
import ../share/money { Amount, Quote }
import ../share/terms { Side, Terms }
import ../share/ticket { Ticket }
import ./figures { precision_for }
import ./fraction { Fraction, Precision }
import ./matching { check_comparable }
import ./rate_sheet { RateSheet }
import ./restating { restate }

// The ticket has the post's expiration time, which the page replaces when it opens the form.
// `not_compared` says what's missing if the two couldn't be flagged at any price.
pub data Counter { ticket: Ticket, not_compared: Text? = none }

// Returns none if the post is unconverted in these terms, or its price in them can't be posted.
pub fn counter_to(sheet: RateSheet, posted: Ticket, terms: Terms) -> Counter? {
  side = posted.side.opposite()
  exact = restate(sheet, posted.side, posted.price, posted.place, terms) catch _ { return none }
  amount = try meeting_price(side, exact.value, precision_for(sheet, terms.unit))
  price = Quote { amount, currency: terms.currency, unit: terms.unit }
  ticket = Ticket { ..posted, side, place: terms.place, price, note: "" }

  // A price can be read back up a route that the beans can't be hauled up.
  (bid, offer) = if side is :bid { (ticket, posted) } else { (posted, ticket) }
  check_comparable(sheet, bid, offer) catch missing {
    return Counter { ticket, not_compared: missing.label() }
  }

  Counter { ticket }
}

// Flags go by exact prices, and a bid of 433.33 is short of an offer that comes to 433.333…. So
// this gives the figure that's shown if that meets, and otherwise the nearest price that does.
fn meeting_price(side: Side, exact: Fraction, precision: Precision) -> Amount? {
  shown = try exact.nearest_amount(precision)
  price = match side {
    :bid => max(shown, try exact.to_amount(:ceiling))
    :offer => min(shown, try exact.to_amount(:floor))
  }

  if min(shown, price) <= 0 or Amount.of(shown) is none { return none }
  Amount.of(price)
}
