// Restates a posted price in a reader's currency and unit, at their delivery point.
import ../share/money { Quote }
import ../share/terms { Route, Side, Terms }
import ./fraction { Fraction }
import ./rate_sheet { Missing, RateSheet }

// The freight between a post's place and the reader's. It's added if the reader is at the route's
// end, where beans are worth more, and taken off if they're at its start.
pub data Haul { route: Route, cost: Quote, is_added: Bool }

pub data Restated { value: Fraction, haul: Haul? }

pub fn restate(sheet: RateSheet, side: Side, price: Quote, place: Str, reader: Terms) -> Restated {
  spec posted = sheet.weight(price.basis())
  spec wanted = sheet.weight(reader.basis())

  // A price is never left unconverted if the sheet has the figures for it.
  claim if sheet.can_convert(price.basis(), reader.basis()) and can_haul(sheet, place, reader) {
    succeeds
  }

  // Nor is it converted without them.
  claim if succeeds { sheet.can_convert(price.basis(), reader.basis()) }
  claim if succeeds and result.haul is some(used) {
    sheet.can_convert(used.cost.basis(), reader.basis())
  }

  // Freight is counted just when the places differ, and is what the sheet has for that route.
  claim if succeeds { (result.haul is none) == (place == reader.place) }
  claim if succeeds and result.haul is some(used) {
    (start, end) = if used.is_added { (place, reader.place[..]) } else { (reader.place[..], place) }
    used.route.origin == start
      and used.route.destination == end
      and sheet.freight.get(used.route) == used.cost
  }

  // In dollars per kilogram, the result is exactly the price, plus or minus any freight.
  claim if succeeds and result.haul is none {
    result.value.top() * 10_000 * posted == price.amount.units * result.value.bottom() * wanted
  }

  claim if succeeds and result.haul is some(used) {
    hauled = sheet.weight(used.cost.basis())
    cost = if used.is_added { used.cost.amount.units } else { -used.cost.amount.units }
    result.value.top() * 10_000 * posted * hauled
      == (price.amount.units * hauled + cost * posted) * result.value.bottom() * wanted
  }

  converted = sheet.convert(Fraction(price.amount), price.basis(), reader.basis())
  if place == reader.place { return Restated { value: converted, haul: none } }

  haul = haul_between(sheet, side, place, reader.place)
  freight = sheet.convert(Fraction(haul.cost.amount), haul.cost.basis(), reader.basis())
  value = if haul.is_added { converted.plus(freight) } else { converted.minus(freight) }
  Restated { value, haul }
}

// If both ways are priced, this picks the one that the reader would pay for. They'd bring an
// offer's beans home, and take their own to a bid.
fn haul_between(sheet: RateSheet, side: Side, place: Str, home: Str) -> Haul {
  inward = Route { origin: place, destination: home }
  outward = Route { origin: home, destination: place }
  (paid, other) = if side is :offer { (inward, outward) } else { (outward, inward) }
  if sheet.freight.get(paid) is some(cost) {
    return Haul { route: paid, cost, is_added: side is :offer }
  }

  cost = sheet.freight.get(other) else {
    (first, second) = if place < home { (place, home) } else { (home, place) }
    fail Missing.either_freight(first, second)
  }

  Haul { route: other, cost, is_added: side is :bid }
}

// Whether the places are the same, or a route joins them and every such route's cost converts.
spec fn can_haul(sheet: RateSheet, place: Str, reader: Terms) -> Bool {
  if place == reader.place { return true }
  inward = sheet.freight.get(Route { origin: place, destination: reader.place })
  outward = sheet.freight.get(Route { origin: reader.place, destination: place })
  match (inward, outward) {
    (none, none) => false
    (some(cost), none) | (none, some(cost)) => sheet.can_convert(cost.basis(), reader.basis())
    (some(there), some(back)) => sheet.can_convert(there.basis(), reader.basis())
      and sheet.can_convert(back.basis(), reader.basis())
  }
}
