// Restates a posted price in a reader's currency and unit, at their delivery point.
import ../share/money { Quote }
import ../share/terms { Route, Side, Terms }
import ./fraction { Fraction }
import ./month_factors { Missing, MonthFactors }

// The freight between a post's place and the reader's. It's added if the reader is at the route's
// end, where beans are worth more, and taken off if they're at its start.
pub data Haul { route: Route, cost: Quote, is_added: Bool }

pub data Restated { value: Fraction, haul: Haul? }

pub fn restate(
  factors: MonthFactors,
  side: Side,
  price: Quote,
  place: Str,
  reader: Terms,
) -> Restated {
  spec posted = factors.weight(price.basis())
  spec wanted = factors.weight(reader.basis())

  // A price is converted just when the month has the figures for it.
  claim succeeds == can_restate(factors, side, price, place, reader)
  claim if succeeds and result.haul is some(used) {
    factors.can_convert(used.cost.basis(), reader.basis())
  }

  // Otherwise, the figure that's named is one that this price needs and the month doesn't have.
  claim if fails missing {
    factors.lacks(missing) and needs(factors, side, price, place, reader, missing)
  }

  // Freight is counted just when the places differ, and is what the month has for that route.
  claim if succeeds { (result.haul is none) == (place == reader.place) }
  claim if succeeds and result.haul is some(used) {
    (start, end) = if used.is_added { (place, reader.place[..]) } else { (reader.place[..], place) }
    used.route.origin == start
      and used.route.destination == end
      and factors.freight.get(used.route) == used.cost
  }

  // If both ways are priced, an offer gains the haul to the reader, and a bid loses the one back.
  claim if succeeds and result.haul is some(used) {
    back = Route { origin: used.route.destination, destination: used.route.origin }
    if factors.freight.has(back) { used.is_added == (side is :offer) }
  }

  // In dollars per kilogram, the result is exactly the price, plus or minus any freight.
  claim if succeeds and result.haul is none {
    result.value.top() * 10_000 * posted == price.amount.units * result.value.bottom() * wanted
  }

  claim if succeeds and result.haul is some(used) {
    hauled = factors.weight(used.cost.basis())
    cost = if used.is_added { used.cost.amount.units } else { -used.cost.amount.units }
    result.value.top() * 10_000 * posted * hauled
      == (price.amount.units * hauled + cost * posted) * result.value.bottom() * wanted
  }

  converted = factors.convert(Fraction(price.amount), price.basis(), reader.basis())
  if place == reader.place { return Restated { value: converted, haul: none } }

  haul = haul_between(factors, side, place, reader.place)
  freight = factors.convert(Fraction(haul.cost.amount), haul.cost.basis(), reader.basis())
  value = if haul.is_added { converted.plus(freight) } else { converted.minus(freight) }
  Restated { value, haul }
}

// If both ways are priced, this picks the one that the reader would pay for. They'd bring an
// offer's beans home, and take their own to a bid.
fn haul_between(factors: MonthFactors, side: Side, place: Str, home: Str) -> Haul {
  inward = Route { origin: place, destination: home }
  outward = Route { origin: home, destination: place }
  (paid, other) = if side is :offer { (inward, outward) } else { (outward, inward) }
  if factors.freight.get(paid) is some(cost) {
    return Haul { route: paid, cost, is_added: side is :offer }
  }

  cost = factors.freight.get(other) else {
    (first, second) = if place < home { (place, home) } else { (home, place) }
    fail Missing.either_freight(first, second)
  }

  Haul { route: other, cost, is_added: side is :bid }
}

// ## For claims

spec fn can_restate(
  factors: MonthFactors,
  side: Side,
  price: Quote,
  place: Str,
  reader: Terms,
) -> Bool {
  can_haul = freight_for(factors, side, place, reader.place) is some(cost)
    and factors.can_convert(cost.basis(), reader.basis())
  factors.can_convert(price.basis(), reader.basis()) and (place == reader.place or can_haul)
}

// Whether this figure goes into the price, or into its freight.
spec fn needs(
  factors: MonthFactors,
  side: Side,
  price: Quote,
  place: Str,
  reader: Terms,
  figure: Missing,
) -> Bool {
  if figure.is_needed(price.basis(), reader.basis()) { return true }
  if place == reader.place { return false }
  match freight_for(factors, side, place, reader.place) {
    some(cost) => figure.is_needed(cost.basis(), reader.basis())
    none => figure is :either_freight(first, second)
      and ((first == place and second == reader.place)
        or (first == reader.place and second == place))
  }
}

spec fn freight_for(factors: MonthFactors, side: Side, place: Str, home: Str) -> Quote? {
  inward = factors.freight.get(Route { origin: place, destination: home })
  outward = factors.freight.get(Route { origin: home, destination: place })
  if outward is none or (inward is not none and side is :offer) { inward } else { outward }
}
