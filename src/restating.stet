// Restates a posted price in a reader's currency and unit, at their delivery point.
import ../share/money { Quote }
import ../share/terms { Route, Side, Terms }
import ../share/ticket { Ticket }
import ./fraction { Fraction }
import ./month_factors { Missing, MonthFactors }

// The freight between a post's place and the reader's. It's added if the reader is at the route's
// end, where beans are worth more, and taken off if they're at its start.
pub data Haul { route: Route, cost: Quote, is_added: Bool }

pub data Restated { value: Fraction, haul: Haul? }

pub fn restate(
  factors: MonthFactors,
  side: Side,
  price: Quote,
  place: Str,
  terms: Terms,
) -> Restated {
  spec posted = factors.weight(price.basis())
  spec wanted = factors.weight(terms.basis())

  // A price is converted just when the month has the figures for it.
  claim succeeds == can_restate(factors, side, price, place, terms)
  claim if succeeds and result.haul is some(used) {
    factors.can_convert(used.cost.basis(), terms.basis())
  }

  // Otherwise, the figure that's named is one that this price needs and the month doesn't have.
  claim if fails missing {
    factors.lacks(missing) and needs(factors, side, price, place, terms, missing)
  }

  // Freight is counted just when the places differ, and is what the month has for that route.
  claim if succeeds { (result.haul is none) == (place == terms.place) }
  claim if succeeds and result.haul is some(used) {
    (start, end) = if used.is_added { (place, terms.place[..]) } else { (terms.place[..], place) }
    used.route.origin == start
      and used.route.destination == end
      and factors.freight.get(used.route) == used.cost
  }

  // If both ways are priced, an offer gains the haul to the reader, and a bid loses the one back.
  claim if succeeds and result.haul is some(used) {
    back = Route { origin: used.route.destination, destination: used.route.origin }
    if factors.freight.has(back) { used.is_added == (side is :offer) }
  }

  // In dollars per kilogram, the result is exactly the price, plus or minus any freight.
  claim if succeeds and result.haul is none {
    result.value.top() * 10_000 * posted == price.amount.units * result.value.bottom() * wanted
  }

  claim if succeeds and result.haul is some(used) {
    hauled = factors.weight(used.cost.basis())
    cost = if used.is_added { used.cost.amount.units } else { -used.cost.amount.units }
    result.value.top() * 10_000 * posted * hauled
      == (price.amount.units * hauled + cost * posted) * result.value.bottom() * wanted
  }

  converted = factors.convert(Fraction(price.amount), price.basis(), terms.basis())
  if place == terms.place { return Restated { value: converted, haul: none } }

  haul = haul_between(factors, side, place, terms.place)
  freight = factors.convert(Fraction(haul.cost.amount), haul.cost.basis(), terms.basis())
  value = if haul.is_added { converted.plus(freight) } else { converted.minus(freight) }
  Restated { value, haul }
}

// Returns none if the post is unconverted in these terms.
pub fn exact_price(factors: MonthFactors, terms: Terms, said: Ticket) -> Fraction? {
  claim is_price_of(result, factors, terms, said)

  restated = restate(factors, said.side, said.price, said.place, terms) catch _ { return none }
  restated.value
}

// If both ways are priced, this picks the one that the reader would pay for. They'd bring an
// offer's beans home, and take their own to a bid.
fn haul_between(factors: MonthFactors, side: Side, place: Str, home: Str) -> Haul {
  inward = Route { origin: place, destination: home }
  outward = Route { origin: home, destination: place }
  (paid, other) = if side is :offer { (inward, outward) } else { (outward, inward) }
  if factors.freight.get(paid) is some(cost) {
    return Haul { route: paid, cost, is_added: side is :offer }
  }

  cost = factors.freight.get(other) else {
    (first, second) = if place < home { (place, home) } else { (home, place) }
    fail Missing.either_freight(first, second)
  }

  Haul { route: other, cost, is_added: side is :bid }
}

// ## For claims

pub spec fn is_price_of(
  price: Fraction?,
  factors: MonthFactors,
  terms: Terms,
  said: Ticket,
) -> Bool {
  value = price else return restate(factors, said.side, said.price, said.place, terms) fails _
  restate(factors, said.side, said.price, said.place, terms) returns restated
    and identical(restated.value, value)
}

spec fn can_restate(
  factors: MonthFactors,
  side: Side,
  price: Quote,
  place: Str,
  terms: Terms,
) -> Bool {
  can_haul = freight_for(factors, side, place, terms.place) is some(cost)
    and factors.can_convert(cost.basis(), terms.basis())
  factors.can_convert(price.basis(), terms.basis()) and (place == terms.place or can_haul)
}

// Whether this figure goes into the price, or into its freight.
spec fn needs(
  factors: MonthFactors,
  side: Side,
  price: Quote,
  place: Str,
  terms: Terms,
  figure: Missing,
) -> Bool {
  if figure.is_needed(price.basis(), terms.basis()) { return true }
  if place == terms.place { return false }
  match freight_for(factors, side, place, terms.place) {
    some(cost) => figure.is_needed(cost.basis(), terms.basis())
    none => figure is :either_freight(first, second)
      and ((first == place and second == terms.place) or (first == terms.place and second == place))
  }
}

spec fn freight_for(factors: MonthFactors, side: Side, place: Str, home: Str) -> Quote? {
  inward = factors.freight.get(Route { origin: place, destination: home })
  outward = factors.freight.get(Route { origin: home, destination: place })
  if outward is none or (inward is not none and side is :offer) { inward } else { outward }
}
