// How a bid and an offer compare, in words for one reader.
import ../share/money { Basis, Currency, Millionths }
import ../share/terms { Side, Weight }
import ../share/ticket { Ticket }
import ./figures { margin_text }
import ./fraction { Fraction }
import ./listings { Listing }
import ./matching { are_opposed, prices_meet }
import ./month_factors { MonthFactors }
import ./viewpoint { Viewpoint }

pub data Verdict { is_met: Bool, text: Text }
pub data Pair { bid: Listing, offer: Listing, verdict: Verdict }

pub fn Pair.new(reader: Viewpoint, bid: Listing, offer: Listing) -> Pair {
  claim identical(result.bid, bid) and identical(result.offer, offer)
  claim result.verdict.is_met == prices_meet(reader.factors, bid.ticket, offer.ticket)

  verdict = Verdict(reader.factors, bid.ticket, offer.ticket, reader.terms.basis())
  Pair { bid, offer, verdict }
}

fn Verdict.new(factors: MonthFactors, bid: Ticket, offer: Ticket, wanted: Basis) -> Verdict {
  claim result.is_met == prices_meet(factors, bid, offer)

  // The words never contradict the flag.
  claim result.text.starts_with("Meets") == result.is_met
  claim if matching.margin(factors, bid, offer) fails lacked { result.text == lacked.label() }

  margin = matching.margin(factors, bid, offer) catch missing {
    return Verdict { is_met: false, text: missing.label() }
  }

  if margin.is_zero() { return Verdict { is_met: true, text: "Meets exactly" } }

  // A reader whose currency has no rate still gets the answer, in the bid's terms.
  basis = bid.price.basis()
  size = margin_text(factors, factors.convert(margin, basis, wanted), wanted) catch _ {
    margin_text(factors, margin, basis)
  }

  is_met = not margin.is_negative()
  Verdict { is_met, text: if is_met { "Meets by {size}" } else { "Short by {size}" } }
}

// What pairs are ranked by, so that everyone gets the same order. It's never shown. The margin is
// in dollars, unless its currency has no rate.
pub type Width { per_kilogram: Fraction, unrated: Currency? }

// A margin that can't be put in dollars comes after all that can, in order of its currency's code.
pub fn Width.comes_before(self, other: Width) -> Bool {
  if @unrated == other.unrated { return other.per_kilogram.is_below(@per_kilogram) }
  (some(own), some(others)) = (@unrated, other.unrated) else return @unrated is none
  own.code < others.code
}

pub fn width_of(factors: MonthFactors, bid: Ticket, offer: Ticket) -> Width? {
  margin = matching.margin(factors, bid, offer) catch _ { return none }
  per_kilogram = margin.scaled(Weight(1).units, (try factors.units.get(bid.price.unit)).units)
  per_dollar = factors.per_dollar(bid.price.currency) catch _ {
    return Width { per_kilogram, unrated: bid.price.currency }
  }

  Width { per_kilogram: per_kilogram.scaled(Millionths(1).units, per_dollar.units), unrated: none }
}

// Pairs `listing` with each of `others` that's on the other side of its month. The widest margin
// comes first, and those that can't be compared come last.
pub fn pairs_with(reader: Viewpoint, listing: Listing, others: [Listing]) -> List<Pair> {
  spec side = listing.ticket.side
  claim every pair in result {
    identical(pair.on(side), listing) and pair.is_sound(reader.factors)
  }

  claim is_permutation(
    result.map(pair => pair.on(side.opposite())),
    others.filter(other => faces(listing.ticket, other.ticket)),
  )

  var ranked = List<(Width, Pair)>(), unknown = List<Pair>()
  for at, other in others {
    invariant every entry in ranked {
      identical(entry.1.on(side), listing) and entry.1.is_sound(reader.factors)
    }

    invariant every pair in unknown {
      identical(pair.on(side), listing) and pair.is_sound(reader.factors)
    }

    invariant is_permutation(
      (ranked.map(entry => entry.1) + unknown).map(pair => pair.on(side.opposite())),
      others[..at].filter(it => faces(listing.ticket, it.ticket)),
    )

    if other.ticket.side == listing.ticket.side or other.ticket.month != listing.ticket.month {
      continue
    }

    pair = if other.ticket.side is :bid {
      Pair(reader, other, listing)
    } else {
      Pair(reader, listing, other)
    }

    // This step isn't needed, but the proof is slow without it.
    prove faces(listing.ticket, other.ticket) and identical(pair.on(side.opposite()), other)

    match width_of(reader.factors, pair.bid.ticket, pair.offer.ticket) {
      some(width) => ranked.push((width, pair))
      none => unknown.push(pair)
    }
  }

  ranked.sort_with((a, b) => a.0.comes_before(b.0))
  ranked.map(((_, pair)) => pair) + unknown
}

// ## For claims

pub spec fn Pair.on(self, side: Side) -> Listing {
  if side is :bid { @bid } else { @offer }
}

// It's a bid and an offer for one month, and is flagged just if their prices meet.
pub spec fn Pair.is_sound(self, factors: MonthFactors) -> Bool {
  are_opposed(@bid.ticket, @offer.ticket)
    and @verdict.is_met == prices_meet(factors, @bid.ticket, @offer.ticket)
}

pub spec fn faces(one: Ticket, other: Ticket) -> Bool {
  are_opposed(one, other) or are_opposed(other, one)
}
