// Decides which bids meet which offers. No reader's terms come into it, so everyone gets the same
// answer.
import ../share/terms { Route }
import ../share/ticket { Ticket }
import ./fraction { Fraction }
import ./post { Post }
import ./rate_sheet { Missing, RateSheet }
import ./restating { restate }

// Returns what's left of the bid once the offer and its freight are paid, in the bid's own terms.
pub fn margin(sheet: RateSheet, bid: Ticket, offer: Ticket) -> Fraction {
  claim succeeds == can_compare(sheet, bid, offer)
  claim if succeeds { (result.top() >= 0) == covers(sheet, bid, offer) }
  claim if fails missing { sheet.lacks(missing) }

  // A price can be restated back up a route, but the beans can't be hauled up it for a refund.
  route = Route { origin: offer.place, destination: bid.place }
  if offer.place != bid.place and not sheet.freight.has(route) { fail Missing.freight(route) }

  delivered = restate(sheet, :offer, offer.price, offer.place, bid.terms())
  proof if delivered.haul is some(haul) {
    (asked_weight, hauled_weight) =
      (sheet.weight(offer.price.basis()), sheet.weight(haul.cost.basis()))
    total = offer.price.amount.units * hauled_weight + haul.cost.amount.units * asked_weight
    same_order(
      bid.price.amount.units,
      delivered.value,
      total * sheet.weight(bid.price.basis()),
      asked_weight * hauled_weight,
    )
  } else {
    same_order(
      bid.price.amount.units,
      delivered.value,
      offer.price.amount.units * sheet.weight(bid.price.basis()),
      sheet.weight(offer.price.basis()),
    )
  }

  Fraction(bid.price.amount).minus(delivered.value)
}

// Whether these are a bid and an offer that could trade at the right price.
pub fn are_candidates(bid: Post, offer: Post, now: Moment) -> Bool {
  bid.ticket.side is :bid
    and offer.ticket.side is :offer
    and bid.ticket.month == offer.ticket.month
    and bid.is_live(now)
    and offer.is_live(now)
}

pub fn meets(sheet: RateSheet, bid: Post, offer: Post, now: Moment) -> Bool {
  spec are_live = not bid.is_withdrawn
    and not offer.is_withdrawn
    and now < bid.ticket.expires_at
    and now < offer.ticket.expires_at
  spec are_opposed = bid.ticket.side is :bid and offer.ticket.side is :offer
  claim result
    == (are_live
      and are_opposed
      and bid.ticket.month == offer.ticket.month
      and can_compare(sheet, bid.ticket, offer.ticket)
      and covers(sheet, bid.ticket, offer.ticket))

  // No freight or rate, however it's set, makes a lower price look like a higher one.
  claim if result and bid.ticket.price.basis() == offer.ticket.price.basis() {
    bid.ticket.price.amount >= offer.ticket.price.amount
  }

  if not are_candidates(bid, offer, now) { return false }
  left = margin(sheet, bid.ticket, offer.ticket) catch _ { return false }
  not left.is_negative()
}

// Returns the positions of each bid and offer that meet.
pub fn meeting_pairs(sheet: RateSheet, posts: [Post], now: Moment) -> List<(Size, Size)> {
  claim every pair in result {
    pair.0 < posts.size and pair.1 < posts.size and meets(sheet, posts[pair.0], posts[pair.1], now)
  }

  claim every bid_at, bid in posts {
    every offer_at, offer in posts {
      if meets(sheet, bid, offer, now) { result.has((bid_at, offer_at)) }
    }
  }

  var pairs = List<(Size, Size)>()
  for bid_at, bid in posts {
    for offer_at, offer in posts {
      if meets(sheet, bid, offer, now) { pairs.push((bid_at, offer_at)) }
    }
  }

  pairs
}

// ## For claims

spec fn can_compare(sheet: RateSheet, bid: Ticket, offer: Ticket) -> Bool {
  cost = sheet.freight.get(Route { origin: offer.place, destination: bid.place })
  has_freight = cost is some(known) and sheet.can_convert(known.basis(), bid.price.basis())
  sheet.can_convert(offer.price.basis(), bid.price.basis())
    and (offer.place == bid.place or has_freight)
}

// Whether bid ≥ offer + freight in dollars per kilogram, with the denominators multiplied out.
spec fn covers(sheet: RateSheet, bid: Ticket, offer: Ticket) -> Bool {
  (paid, paid_weight) = (bid.price.amount.units, sheet.weight(bid.price.basis()))
  (asked, asked_weight) = (offer.price.amount.units, sheet.weight(offer.price.basis()))
  if offer.place == bid.place { return paid * asked_weight >= asked * paid_weight }

  cost = sheet.freight.get(Route { origin: offer.place, destination: bid.place }) else return false
  (hauled, hauled_weight) = (cost.amount.units, sheet.weight(cost.basis()))
  paid * asked_weight * hauled_weight
    >= (asked * hauled_weight + hauled * asked_weight) * paid_weight
}

// Two ways of writing one cost compare alike with what's paid.
proof fn same_order(paid: Int, cost: Fraction, top: Int, bottom: Int) {
  require bottom > 0 and cost.top() * 10_000 * bottom == top * cost.bottom()
  claim (paid * cost.bottom() >= cost.top() * 10_000) == (paid * bottom >= top)
}
