// Decides which bids meet which offers. No reader's terms come into it, so everyone gets the same
// answer.
import ../share/terms { Route }
import ../share/ticket { Ticket }
import ./fraction { Fraction }
import ./post { Post }
import ./month_factors { Missing, MonthFactors }
import ./restating { restate }

// Returns what's left of the bid once the offer and its freight are paid, in the bid's own terms.
pub fn margin(factors: MonthFactors, bid: Ticket, offer: Ticket) -> Fraction {
  claim succeeds == can_compare(factors, bid, offer)
  claim if succeeds { (result.top() >= 0) == covers(factors, bid, offer) }
  claim if fails missing { factors.lacks(missing) }

  // It's exactly the bid less the delivered offer, whose freight is never a refund.
  claim if succeeds {
    restate(factors, :offer, offer.price, offer.place, bid.terms()) returns cost
      and cost.haul?.is_added != false
      and result.top() == bid.price.amount.units * cost.value.bottom() - cost.value.top() * 10_000
      and result.bottom() == 10_000 * cost.value.bottom()
  }

  // A price can be restated back up a route, but the beans can't be hauled up it for a refund.
  route = Route { origin: offer.place, destination: bid.place }
  if offer.place != bid.place and not factors.freight.has(route) { fail Missing.freight(route) }

  delivered = restate(factors, :offer, offer.price, offer.place, bid.terms())
  proof if delivered.haul is some(haul) {
    (asked_weight, hauled_weight) =
      (factors.weight(offer.price.basis()), factors.weight(haul.cost.basis()))
    total = offer.price.amount.units * hauled_weight + haul.cost.amount.units * asked_weight
    same_order(
      bid.price.amount.units,
      delivered.value,
      total * factors.weight(bid.price.basis()),
      asked_weight * hauled_weight,
    )
  } else {
    same_order(
      bid.price.amount.units,
      delivered.value,
      offer.price.amount.units * factors.weight(bid.price.basis()),
      factors.weight(offer.price.basis()),
    )
  }

  Fraction(bid.price.amount).minus(delivered.value)
}

// Fails as `margin` would, without doing its arithmetic, which is most of what a board costs.
pub fn check_comparable(factors: MonthFactors, bid: Ticket, offer: Ticket) {
  claim succeeds == can_compare(factors, bid, offer)
  claim if fails missing {
    margin(factors, bid, offer) fails lacked and lacked == missing
  }

  if offer.place == bid.place {
    factors.check_convertible(offer.price.basis(), bid.price.basis())
    return
  }

  route = Route { origin: offer.place, destination: bid.place }
  cost = factors.freight.get(route) else fail Missing.freight(route)
  factors.check_convertible(offer.price.basis(), bid.price.basis())
  factors.check_convertible(cost.basis(), bid.price.basis())
}

// Whether these are a bid and an offer that could trade at the right price.
pub fn are_candidates(bid: Post, offer: Post, now: Moment) -> Bool {
  bid.ticket.side is :bid
    and offer.ticket.side is :offer
    and bid.ticket.month == offer.ticket.month
    and bid.is_live(now)
    and offer.is_live(now)
}

pub fn meets(factors: MonthFactors, bid: Post, offer: Post, now: Moment) -> Bool {
  claim result == should_flag(factors, bid, offer, now)

  // No freight or rate, however it's set, makes a lower price look like a higher one.
  claim if result and bid.ticket.price.basis() == offer.ticket.price.basis() {
    bid.ticket.price.amount >= offer.ticket.price.amount
  }

  if not are_candidates(bid, offer, now) { return false }
  left = margin(factors, bid.ticket, offer.ticket) catch _ { return false }
  not left.is_negative()
}

// Returns the positions of each bid and offer that meet.
pub fn meeting_pairs(factors: MonthFactors, posts: [Post], now: Moment) -> List<(Size, Size)> {
  claim every pair in result {
    pair.0 < posts.size
      and pair.1 < posts.size
      and should_flag(factors, posts[pair.0], posts[pair.1], now)
  }

  claim every bid_at, bid in posts {
    every offer_at, offer in posts {
      if should_flag(factors, bid, offer, now) { result.has((bid_at, offer_at)) }
    }
  }

  // None is listed twice, so the list can be counted.
  claim result.all_distinct(pair => pair)
  claim result.size == posts.sum(bid => offers_met(factors, bid, posts, now))
  claim every at, post in posts {
    result.count(pair => pair.0 == at) == offers_met(factors, post, posts, now)
  }

  claim every at, post in posts {
    result.count(pair => pair.1 == at) == bids_met(factors, post, posts, now)
  }

  var pairs = List<(Size, Size)>()
  for bid_at, bid in posts {
    spec earlier = pairs
    for offer_at, offer in posts {
      // Pairs are found in order, so each new one differs from all the others.
      invariant pairs.all_distinct(pair => pair)
        and every pair in pairs { pair < (bid_at, offer_at) }

      invariant every at, post in posts {
        added = Int(at < offer_at and should_flag(factors, bid, post, now))
        pairs.count(pair => pair.1 == at) == earlier.count(pair => pair.1 == at) + added
      }

      if meets(factors, bid, offer, now) { pairs.push((bid_at, offer_at)) }
    }
  }

  pairs
}

// ## For claims

// The rule for a flag, which the board, a post's sheet and a ticket's preview are all held to.
pub spec fn should_flag(factors: MonthFactors, bid: Post, offer: Post, now: Moment) -> Bool {
  are_live = not bid.is_withdrawn
    and not offer.is_withdrawn
    and now < bid.ticket.expires_at
    and now < offer.ticket.expires_at
  are_live
    and are_opposed(bid.ticket, offer.ticket)
    and prices_meet(factors, bid.ticket, offer.ticket)
}

// The same, whichever of the two is the bid.
pub spec fn should_flag_either(factors: MonthFactors, one: Post, other: Post, now: Moment) -> Bool {
  should_flag(factors, one, other, now) or should_flag(factors, other, one, now)
}

pub spec fn are_opposed(bid: Ticket, offer: Ticket) -> Bool {
  bid.side is :bid and offer.side is :offer and bid.month == offer.month
}

pub spec fn prices_meet(factors: MonthFactors, bid: Ticket, offer: Ticket) -> Bool {
  opaque

  can_compare(factors, bid, offer) and covers(factors, bid, offer)
}

pub spec fn offers_met(factors: MonthFactors, bid: Post, posts: [Post], now: Moment) -> Int {
  posts.count(offer => should_flag(factors, bid, offer, now))
}

pub spec fn bids_met(factors: MonthFactors, offer: Post, posts: [Post], now: Moment) -> Int {
  posts.count(bid => should_flag(factors, bid, offer, now))
}

pub spec fn can_compare(factors: MonthFactors, bid: Ticket, offer: Ticket) -> Bool {
  cost = factors.freight.get(Route { origin: offer.place, destination: bid.place })
  has_freight = cost is some(known) and factors.can_convert(known.basis(), bid.price.basis())
  factors.can_convert(offer.price.basis(), bid.price.basis())
    and (offer.place == bid.place or has_freight)
}

// Whether bid ≥ offer + freight in dollars per kilogram, with the denominators multiplied out.
spec fn covers(factors: MonthFactors, bid: Ticket, offer: Ticket) -> Bool {
  (paid, paid_weight) = (bid.price.amount.units, factors.weight(bid.price.basis()))
  (asked, asked_weight) = (offer.price.amount.units, factors.weight(offer.price.basis()))
  if offer.place == bid.place { return paid * asked_weight >= asked * paid_weight }

  cost =
    factors.freight.get(Route { origin: offer.place, destination: bid.place }) else return false
  (hauled, hauled_weight) = (cost.amount.units, factors.weight(cost.basis()))
  paid * asked_weight * hauled_weight
    >= (asked * hauled_weight + hauled * asked_weight) * paid_weight
}

// Two ways of writing one cost compare alike with what's paid.
proof fn same_order(paid: Int, cost: Fraction, top: Int, bottom: Int) {
  require bottom > 0 and cost.top() * 10_000 * bottom == top * cost.bottom()
  claim (paid * cost.bottom() >= cost.top() * 10_000) == (paid * bottom >= top)
  claim (paid * cost.bottom() <= cost.top() * 10_000) == (paid * bottom <= top)
}

// `margin` works in the bid's terms. Working in the offer's gives the same answer.
pub proof fn meets_in_offers_terms(factors: MonthFactors, bid: Ticket, offer: Ticket) {
  require can_compare(factors, bid, offer)
  claim restate(factors, :bid, bid.price, bid.place, offer.terms()) returns paid
    and prices_meet(factors, bid, offer)
      == (offer.price.amount.units * paid.value.bottom() <= paid.value.top() * 10_000)

  if restate(factors, :bid, bid.price, bid.place, offer.terms()) returns paid {
    (paid_weight, asked_weight) =
      (factors.weight(bid.price.basis()), factors.weight(offer.price.basis()))
    if paid.haul is some(haul) {
      hauled_weight = factors.weight(haul.cost.basis())
      left = bid.price.amount.units * hauled_weight - haul.cost.amount.units * paid_weight
      same_order(
        offer.price.amount.units,
        paid.value,
        left * asked_weight,
        paid_weight * hauled_weight,
      )
    } else {
      same_order(
        offer.price.amount.units,
        paid.value,
        bid.price.amount.units * asked_weight,
        paid_weight,
      )
    }
  }
}
