// A bid and an offer are suspect for a reader if the desk lacks a figure to compare them, and yet
// they look to that reader as if they'd meet.
import ../share/terms { Terms }
import ../share/ticket { Ticket }
import ./fraction { Fraction }
import ./listings { Listing }
import ./matching { are_opposed, can_compare, check_comparable }
import ./month_factors { MonthFactors }
import ./restating { exact_price, is_price_of, restate }
import ./viewpoint { Viewpoint }

// Marks each row that's in a suspect pair with one of `others`, which are its month's other side.
pub fn marked(reader: Viewpoint, rows: [Listing], others: [Listing]) -> List<Listing> {
  claim only_marks_differ(result, rows)
  claim has_right_marks(result, reader, others.map(row => row.ticket))

  tickets = others.map(row => row.ticket)
  prices = tickets.map(said => exact_price(reader.factors, reader.terms, said))
  rows.map(row => Listing { ..row, not_compared: mark_for(reader, row.ticket, tickets, prices) })
}

fn mark_for(reader: Viewpoint, own: Ticket, others: [Ticket], prices: [Fraction?]) -> Text? {
  proved require prices.size == others.size
  proved require every at, other in others {
    is_price_of(prices[at], reader.factors, reader.terms, other)
  }

  claim is_right_mark(result, reader, own, others)

  price = exact_price(reader.factors, reader.terms, own)
  for at, other in others {
    invariant every earlier in 0..at { not are_suspect(reader, own, others[earlier]) }

    reason = if own.side is :bid {
      reason_if_suspect(reader, own, price, other, prices[at])
    } else {
      reason_if_suspect(reader, other, prices[at], own, price)
    }

    if reason is not none { return reason }
  }

  none
}

fn reason_if_suspect(
  reader: Viewpoint,
  bid: Ticket,
  paid: Fraction?,
  offer: Ticket,
  asked: Fraction?,
) -> Text? {
  proved require is_price_of(paid, reader.factors, reader.terms, bid)
  proved require is_price_of(asked, reader.factors, reader.terms, offer)
  claim (result is not none) == is_suspect(reader.factors, reader.terms, bid, offer)
  claim if result is not none { result == lacked(reader.factors, bid, offer) }

  if bid.side != :bid or offer.side != :offer or bid.month != offer.month { return none }
  check_comparable(reader.factors, bid, offer) catch missing {
    if seem_to_meet(paid, asked) { return missing.label() }
  }

  none
}

pub fn seem_to_meet(bid: Fraction?, offer: Fraction?) -> Bool {
  bid is some(paid) and offer is some(asked) and not paid.is_below(asked)
}

// ## For claims

spec fn is_suspect(factors: MonthFactors, terms: Terms, bid: Ticket, offer: Ticket) -> Bool {
  opaque

  are_opposed(bid, offer)
    and not can_compare(factors, bid, offer)
    and restate(factors, bid.side, bid.price, bid.place, terms) returns paid
    and restate(factors, offer.side, offer.price, offer.place, terms) returns asked
    and paid.value.top() * asked.value.bottom() >= asked.value.top() * paid.value.bottom()
}

// The same, whichever of the two is the bid.
spec fn are_suspect(reader: Viewpoint, one: Ticket, other: Ticket) -> Bool {
  (bid, offer) = if one.side is :bid { (one, other) } else { (other, one) }
  is_suspect(reader.factors, reader.terms, bid, offer)
}

// By the claims of `check_comparable` and `Verdict.new`, this is what their sheet says is missing.
spec fn lacked(factors: MonthFactors, one: Ticket, other: Ticket) -> Text? {
  (bid, offer) = if one.side is :bid { (one, other) } else { (other, one) }
  if check_comparable(factors, bid, offer) fails missing { missing.label() } else { none }
}

// A post is marked just if it's in a suspect pair with one of `others`, and then for the first.
spec fn is_right_mark(mark: Text?, reader: Viewpoint, own: Ticket, others: [Ticket]) -> Bool {
  opaque

  if mark is none {
    return every other in others { not are_suspect(reader, own, other) }
  }

  any at, other in others {
    are_suspect(reader, own, other)
      and mark == lacked(reader.factors, own, other)
      and every earlier in 0..at { not are_suspect(reader, own, others[earlier]) }
  }
}

pub spec fn has_right_marks(rows: [Listing], reader: Viewpoint, others: [Ticket]) -> Bool {
  opaque

  every row in rows { is_right_mark(row.not_compared, reader, row.ticket, others) }
}

pub spec fn only_marks_differ(rows: [Listing], unmarked: [Listing]) -> Bool {
  opaque

  rows.size == unmarked.size and every at, row in rows {
    identical(row, Listing { ..unmarked[at], not_compared: row.not_compared })
  }
}
