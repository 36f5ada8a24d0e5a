// The ticket that answers a colleague's post at its own price, in the reader's terms.
import ../share/money { Amount, Quote }
import ../share/terms { Route, Side, Terms }
import ../share/ticket { Ticket }
import ./figures { precision_for }
import ./fraction { Fraction, Precision }
import ./matching { margin, prices_meet }
import ./month_factors { MonthFactors }
import ./restating { restate }

// The ticket has the post's expiration time, which the page replaces when it opens the form.
// `not_compared` says what's missing if the two couldn't be flagged at any price.
pub data Counter { ticket: Ticket, not_compared: Text? = none }

// Returns none if the post is unconverted in these terms, or its price in them can't be posted.
pub fn counter_to(factors: MonthFactors, posted: Ticket, terms: Terms) -> Counter? {
  spec restated = restate(factors, posted.side, posted.price, posted.place, terms)
  claim if restated fails _ { result is none }
  claim if restated returns read {
    is_right_price(
      result?.ticket.price.amount,
      posted.side.opposite(),
      read.value,
      precision_for(factors, terms.unit),
    )
  }

  claim if result?.ticket is some(own) {
    own.side != posted.side
      and own.month == posted.month
      and own.tons == posted.tons
      and own.terms() == terms
      and own.note == ""
  }

  // Nobody is left with a post that silently fails to meet, and only a missing haul can stop it.
  claim if result is some(counter) {
    (buying, selling) = if posted.side is :offer {
      (counter.ticket, posted)
    } else {
      (posted, counter.ticket)
    }

    can_haul = selling.place == buying.place
      or factors.freight.has(Route { origin: selling.place, destination: buying.place })
    prices_meet(factors, buying, selling) == can_haul and (counter.not_compared is none) == can_haul
  }

  side = posted.side.opposite()
  exact = restate(factors, posted.side, posted.price, posted.place, terms) catch _ { return none }
  amount = try meeting_price(side, exact.value, precision_for(factors, terms.unit))
  price = Quote { amount, currency: terms.currency, unit: terms.unit }
  ticket = Ticket { ..posted, side, place: terms.place, price, note: "" }

  // A price can be read back up a route that the beans can't be hauled up.
  (bid, offer) = if side is :bid { (ticket, posted) } else { (posted, ticket) }
  _ = margin(factors, bid, offer) catch missing {
    return Counter { ticket, not_compared: missing.label() }
  }

  proof if side is :offer { matching.meets_in_offers_terms(factors, bid, offer) }
  prove is_enough(amount.units, side, exact.value) and identical(ticket.terms(), terms)
  prove restate(factors, posted.side, posted.price, posted.place, ticket.terms()) returns again
    and identical(again, exact)
  Counter { ticket }
}

// Flags go by exact prices, and a bid of 433.33 is short of an offer that comes to 433.333…. So
// this gives the figure that's shown if that meets, and otherwise the nearest price that does.
fn meeting_price(side: Side, exact: Fraction, precision: Precision) -> Amount? {
  require precision != :millionths
  claim is_right_price(result, side, exact, precision)

  shown = try exact.nearest_amount(precision)
  price = match side {
    :bid => max(shown, try exact.to_amount(:ceiling))
    :offer => min(shown, try exact.to_amount(:floor))
  }

  // These steps aren't needed, but the proof is slow without them.
  prove is_enough(price.units, side, exact)
  prove (price == shown) == is_enough(shown.units, side, exact)
  prove price == shown
    or not is_enough(price.units + if side is :bid { -1 } else { 1 }, side, exact)

  if min(shown, price) <= 0 or Amount.of(shown) is none { return none }
  Amount.of(price)
}

// ## For claims

// Prices are counted in ten-thousandths here, so the highest that can be posted is 10^13.
spec fn is_right_price(price: Amount?, side: Side, exact: Fraction, precision: Precision) -> Bool {
  shown = exact.nearest_units(precision)
  if shown <= 0 or shown > 10_000_000_000_000 { return price is none }
  if is_enough(shown, side, exact) { return price?.units == shown }

  // Only at either end of the range can the nearest price that's enough be outside it.
  some(amount) =
    price else return not is_enough(if side is :bid { 10_000_000_000_000 } else { 1 }, side, exact)

  worse = if side is :bid { amount.units - 1 } else { amount.units + 1 }
  amount > 0 and is_enough(amount.units, side, exact) and not is_enough(worse, side, exact)
}

spec fn is_enough(price: Int, side: Side, exact: Fraction) -> Bool {
  excess = price * exact.bottom() - exact.top() * 10_000
  if side is :bid { excess >= 0 } else { excess <= 0 }
}
