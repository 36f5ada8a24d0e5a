// A bid and an offer are suspect for a reader if the desk lacks a figure to compare them, and yet
// they look to that reader as if they'd meet.
import ../share/terms { Terms }
import ../share/ticket { Ticket }
import ./listings { Listing }
import ./matching { are_opposed, can_compare, margin }
import ./rate_sheet { RateSheet }
import ./restating { restate }
import ./viewpoint { Viewpoint }

// ## For claims

spec fn is_suspect(sheet: RateSheet, terms: Terms, bid: Ticket, offer: Ticket) -> Bool {
  opaque

  are_opposed(bid, offer)
    and not can_compare(sheet, bid, offer)
    and restate(sheet, bid.side, bid.price, bid.place, terms) returns paid
    and restate(sheet, offer.side, offer.price, offer.place, terms) returns asked
    and paid.value.top() * asked.value.bottom() >= asked.value.top() * paid.value.bottom()
}

// The same, whichever of the two is the bid.
spec fn are_suspect(reader: Viewpoint, one: Ticket, other: Ticket) -> Bool {
  is_suspect(reader.sheet, reader.terms, one, other)
    or is_suspect(reader.sheet, reader.terms, other, one)
}

// What their sheet says is missing.
spec fn lacked(sheet: RateSheet, one: Ticket, other: Ticket) -> Text? {
  opaque

  (bid, offer) = if one.side is :bid { (one, other) } else { (other, one) }
  if margin(sheet, bid, offer) fails missing { missing.label() } else { none }
}

// A post is marked just if it's in a suspect pair with one of `others`, and then for the first.
pub spec fn is_right_mark(mark: Text?, reader: Viewpoint, own: Ticket, others: [Listing]) -> Bool {
  if mark is none {
    return every other in others { not are_suspect(reader, own, other.ticket) }
  }

  any at, other in others {
    are_suspect(reader, own, other.ticket)
      and mark == lacked(reader.sheet, own, other.ticket)
      and every earlier in 0..at { not are_suspect(reader, own, others[earlier].ticket) }
  }
}
