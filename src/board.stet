// The live bids and offers, by month, in the reader's terms.
import time { YearMonth }
import server/backend { Now, User }
import ../share/terms { Terms }
import ./access { SignedPost }
import ./fraction { Fraction }
import ./listings { Listing, best_first }
import ./matching { meeting_pairs }
import ./pairs { Pair, width_of }
import ./rate_sheet { RateSheet }
import ./state { State }
import ./viewpoint { Viewpoint, viewpoint_of }

// Each side has its best price first. Of the `pair_count` pairs that meet, `pairs` has the widest.
pub data Book {
  key month: YearMonth,
  bids: List<Listing>,
  offers: List<Listing>,
  pairs: List<Pair>,
  pair_count: Int,
}

pub data Board { terms: Terms, books: List<Book> }

// More would push the prices off the screen. Each post's own sheet has all of its pairs.
const max_pairs_shown = 6

export query current(user: User, db: State, now: Now) -> Board? {
  (reader, posts) = (try viewpoint_of(db, user, now), access.live_posts(db, user, now))
  var books = List<Book>()
  for month in Set.of(posts.map(signed => signed.post.ticket.month).sorted()) {
    books.push(Book(db, reader, month, posts.filter(signed => signed.post.ticket.month == month)))
  }

  Board { terms: reader.terms, books }
}

fn Book.new(db: State, reader: Viewpoint, month: YearMonth, posts: [SignedPost]) -> Book {
  met = meeting_pairs(reader.sheet, posts.map(signed => signed.post), reader.now)
  var listed = posts.map(signed => Listing(db, reader, signed))
  for (bid_at, offer_at) in met {
    listed[bid_at].meets += 1
    listed[offer_at].meets += 1
  }

  shown = widest(reader.sheet, listed, met)
  Book {
    month,
    bids: best_first(reader, :bid, listed),
    offers: best_first(reader, :offer, listed),
    pairs: shown.map(((_, bid_at, offer_at)) => Pair(reader, listed[bid_at], listed[offer_at])),
    pair_count: met.size,
  }
}

// Returns the few pairs with the widest margins, widest first, each after its margin.
fn widest(
  sheet: RateSheet,
  listed: [Listing],
  met: [(Size, Size)],
) -> List<(Fraction, Size, Size)> {
  var best = List<(Fraction, Size, Size)>()
  for (bid_at, offer_at) in met {
    width = width_of(sheet, listed[bid_at].ticket, listed[offer_at].ticket)
      else panic("a pair that meets can be compared")

    best.insert(
      best.partition_point(other => not other.0.is_below(width)),
      (width, bid_at, offer_at),
    )
    best.truncate(max_pairs_shown)
  }

  best
}
