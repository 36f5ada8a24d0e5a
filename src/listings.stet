// A post as one reader sees it.
import fields
import ../share/terms { Side }
import ../share/ticket { Ticket }
import ./access { SignedPost }
import ./account
import ./figures { Figure }
import ./fraction { Fraction }
import ./restating { exact_price, restate }
import ./state { State }
import ./viewpoint { Viewpoint }

// `meets` counts the posts on the other side that this one meets, and `not_compared` says what's
// missing if it's in a suspect pair. Only the board fills those in.
pub data Listing {
  key id: Text,
  ticket: Ticket,
  author: Text,
  is_mine: Bool,
  figure: Figure,
  meets: Int = 0,
  not_compared: Text? = none,
}

pub Listing is fields.Fields

pub fn Listing.new(db: State, reader: Viewpoint, signed: SignedPost) -> Listing {
  Listing {
    id: signed.id,
    ticket: signed.post.ticket,
    author: account.name_of(db, signed.author_id),
    is_mine: signed.is_by(reader.user_id),
    figure: figure_of(reader, signed.post.ticket),
  }
}

pub fn figure_of(reader: Viewpoint, ticket: Ticket) -> Figure {
  spec restated = restate(reader.factors, ticket.side, ticket.price, ticket.place, reader.terms)
  claim if restated returns exact {
    result == :converted(figures.rounded(reader.factors, exact.value, reader.terms.basis()))
  }

  claim if restated fails missing { result == :unconverted(missing.label()) }

  Viewpoint { factors, terms, .. } = reader
  price = restate(factors, ticket.side, ticket.price, ticket.place, terms) catch missing {
    return :unconverted(missing.label())
  }

  :converted(figures.rounded(factors, price.value, terms.basis()))
}

// Puts one side's posts in order of their exact prices, with the highest bid or the lowest offer
// first. Those that tie keep their order, and the unconverted go last.
pub fn best_first(reader: Viewpoint, side: Side, listed: [Listing]) -> List<Listing> {
  claim is_permutation(result, listed.filter(listing => listing.ticket.side == side))

  var ranked = List<(Fraction, Listing)>(), unconverted = List<Listing>()
  for at, listing in listed {
    invariant is_permutation(
      ranked.map(entry => entry.1) + unconverted,
      listed[..at].filter(done => done.ticket.side == side),
    )

    if listing.ticket.side != side { continue }
    match exact_price(reader.factors, reader.terms, listing.ticket) {
      some(price) => ranked.push((price, listing))
      none => unconverted.push(listing)
    }
  }

  ranked.sort_with((a, b) => if side is :bid { b.0.is_below(a.0) } else { a.0.is_below(b.0) })
  ranked.map(((_, listing)) => listing) + unconverted
}
