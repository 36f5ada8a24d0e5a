// A post as one reader sees it.
import fields
import server/backend { User }
import ../share/terms { Terms }
import ../share/ticket { Ticket }
import ./access { SignedPost }
import ./account
import ./figures { Figure }
import ./fraction { Fraction }
import ./rate_sheet { RateSheet }
import ./restating { restate }
import ./state { State }

pub data Listing { key id: Text, ticket: Ticket, author: Text, is_mine: Bool, figure: Figure }

pub Listing is fields.Fields

pub fn Listing.new(
  db: State,
  user: User,
  sheet: RateSheet,
  terms: Terms,
  signed: SignedPost,
) -> Listing {
  Listing {
    id: signed.id,
    ticket: signed.post.ticket,
    author: account.name_of(db, signed.author_id),
    is_mine: access.is_author(user, signed),
    figure: figure_of(sheet, signed.post.ticket, terms),
  }
}

fn value_of(sheet: RateSheet, ticket: Ticket, terms: Terms) -> Fraction {
  restate(sheet, ticket.side, ticket.price, ticket.place, terms).value
}

pub fn figure_of(sheet: RateSheet, ticket: Ticket, terms: Terms) -> Figure {
  value = value_of(sheet, ticket, terms) catch missing { return :unconverted(missing.label()) }
  :converted(figures.rounded(sheet, value, terms.basis()))
}

// Puts one side's posts in order of their exact prices, with the highest bid or the lowest offer
// first. Those that tie keep their order, and the unconverted go last.
pub fn best_first(sheet: RateSheet, terms: Terms, posts: [SignedPost]) -> List<SignedPost> {
  var ranked = List<(Fraction, SignedPost)>(), unconverted = List<SignedPost>()
  for signed in posts {
    value = value_of(sheet, signed.post.ticket, terms) catch _ {
      unconverted.push(signed)
      continue
    }

    ranked.push((if signed.post.ticket.side is :bid { value.scaled(-1, 1) } else { value }, signed))
  }

  ranked.sort_with((a, b) => a.0.is_below(b.0))
  ranked.map(((_, signed)) => signed) + unconverted
}
