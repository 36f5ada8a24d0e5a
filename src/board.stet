// The live bids and offers, by month, in the reader's terms.
import time { YearMonth }
import server/backend { Now, User }
import ../share/terms { Terms }
import ../share/ticket { Ticket }
import ./access { SignedPost }
import ./fraction { Fraction }
import ./listings { Listing, best_first }
import ./matching { meeting_pairs }
import ./rate_sheet { RateSheet }
import ./state { State }
import ./verdicts { Verdict }
import ./viewpoint { Viewpoint, viewpoint_of }

pub data Pair { bid: Listing, offer: Listing, verdict: Verdict }

// Each side has its best price first. Of the `pair_count` pairs that meet, `pairs` has the widest.
pub data Book {
  key month: YearMonth,
  bids: List<Listing>,
  offers: List<Listing>,
  pairs: List<Pair>,
  pair_count: Int,
}

pub data Board { terms: Terms, books: List<Book> }

// More would push the prices off the screen. Each post's own sheet has all of its pairs.
const max_pairs_shown = 6

export query current(user: User, db: State, now: Now) -> Board? {
  (reader, posts) = (try viewpoint_of(db, user, now), access.live_posts(db, user, now))
  var books = List<Book>()
  for month in Set.of(posts.map(signed => signed.post.ticket.month).sorted()) {
    books.push(Book(db, reader, month, posts.filter(signed => signed.post.ticket.month == month)))
  }

  Board { terms: reader.terms, books }
}

fn Book.new(db: State, reader: Viewpoint, month: YearMonth, posts: [SignedPost]) -> Book {
  met = meeting_pairs(reader.sheet, posts.map(signed => signed.post), reader.now)
  var listed = posts.map(signed => Listing(db, reader, signed))
  for (bid_at, offer_at) in met {
    listed[bid_at].meets += 1
    listed[offer_at].meets += 1
  }

  shown = widest(reader.sheet, listed, met)
  Book {
    month,
    bids: best_first(reader, :bid, listed),
    offers: best_first(reader, :offer, listed),
    pairs: shown.map(((_, bid_at, offer_at)) => Pair(reader, listed[bid_at], listed[offer_at])),
    pair_count: met.size,
  }
}

// Returns the few pairs with the widest margins, widest first, each after its margin.
fn widest(
  sheet: RateSheet,
  listed: [Listing],
  met: [(Size, Size)],
) -> List<(Fraction, Size, Size)> {
  var best = List<(Fraction, Size, Size)>()
  for (bid_at, offer_at) in met {
    width = dollar_margin(sheet, listed[bid_at].ticket, listed[offer_at].ticket) catch _ {
      Fraction(0)
    }

    best.insert(
      best.partition_point(other => not other.0.is_below(width)),
      (width, bid_at, offer_at),
    )
    best.truncate(max_pairs_shown)
  }

  best
}

// Pairs are ranked in dollars per kilogram, so that everyone is shown the same ones. One whose
// currency has no rate goes last.
fn dollar_margin(sheet: RateSheet, bid: Ticket, offer: Ticket) -> Fraction {
  matching.margin(sheet, bid, offer)
    .scaled(1_000_000, sheet.per_dollar(bid.price.currency).units)
    .scaled(10_000_000, sheet.kilograms(bid.price.unit).units)
}

pub fn Pair.new(reader: Viewpoint, bid: Listing, offer: Listing) -> Pair {
  Pair {
    bid,
    offer,
    verdict: Verdict(reader.sheet, bid.ticket, offer.ticket, reader.terms.basis()),
  }
}
