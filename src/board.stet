// The live bids and offers, by month, in the reader's terms.
import time { YearMonth }
import server/backend { Now, User }
import ../share/terms { Side, Terms }
import ./access { SignedPost }
import ./figures { MonthRate, month_rates }
import ./listings { Listing, best_first, figure_of }
import ./matching { bids_met, meeting_pairs, offers_met, should_flag }
import ./pairs { Pair, Width, width_of }
import ./post { Post }
import ./proofs/lists { same_picks }
import ./month_factors { MonthFactors }
import ./reading
import ./state { State }
import ./suspects { has_right_marks, marked, only_marks_differ }
import ./viewpoint { Viewpoint, viewpoint_of }

part proofs/board

// Each side has its best price first. Of the `pair_count` pairs that meet, `pairs` has the widest.
pub data Book {
  key month: YearMonth,
  rates: List<MonthRate>,
  bids: List<Listing>,
  offers: List<Listing>,
  pairs: List<Pair>,
  pair_count: Int,
}

pub data Board { terms: Terms, books: List<Book> }

// More would push the prices off the screen. Each post's own sheet has all of its pairs.
const max_pairs_shown = 6

export query current(user: User, db: State, now: Now) -> Board? {
  spec live = access.live_posts(db, user, now)
  claim succeeds and result?.terms == reading.terms_of(db, user.id)

  // Each live post's month has one book, which is made of just that month's live posts.
  claim if succeeds and result is some(board) {
    board.books.all_distinct(book => book.month) and every signed in live {
      any book in board.books { book.month == signed.post.ticket.month }
    }
  }

  // It's worked out from that month's figures, and no other's.
  claim if succeeds and result is some(board) {
    every book in board.books {
      viewpoint_of(db, user, book.month, now) is some(viewpoint)
        and book.is_book_of(
          live.filter(signed => signed.post.ticket.month == book.month),
          viewpoint,
        )
        and book.marks_suspects(viewpoint)
    }
  }

  (terms, posts) = (try reading.terms_of(db, user.id), access.live_posts(db, user, now))
  months = Set.of(posts.map(signed => signed.post.ticket.month)).keys().sorted()
  books = months.map(month => {
    reader = Viewpoint(db, user, terms, month, now)
    Book(db, reader, posts.filter(signed => signed.post.ticket.month == month))
  })

  prove every signed in posts { months.has(signed.post.ticket.month) }
  prove every at, month in months { books[at].month == month }

  // This step isn't needed, but the proof is slow without it.
  prove months.all_distinct(month => month) and books.all_distinct(book => book.month)
  Board { terms, books }
}

fn Book.new(db: State, reader: Viewpoint, posts: [SignedPost]) -> Book {
  claim result.month == reader.factors.month and result.is_book_of(posts, reader)
  claim result.marks_suspects(reader)

  met = meeting_pairs(reader.factors, posts.map(signed => signed.post), reader.now)
  counts = meeting_counts(posts.size, met)
  listed = List.filled_by(posts.size, at => Listing {
    ..Listing(db, reader, posts[at]),
    meets: counts[at],
  })

  (best_bids, best_offers) = (best_first(reader, :bid, listed), best_first(reader, :offer, listed))
  proof ranked_rows_show_posts(best_bids, :bid, listed, reader, posts)
  proof ranked_rows_show_posts(best_offers, :offer, listed, reader, posts)

  (bids, offers) = (marked(reader, best_bids, best_offers), marked(reader, best_offers, best_bids))
  proof marked_rows_show_posts(bids, :bid, best_bids, reader, posts)
  proof marked_rows_show_posts(offers, :offer, best_offers, reader, posts)

  shown = widest(reader.factors, listed, met)
  prove every entry in shown {
    entry.1 < posts.size
      and entry.2 < posts.size
      and should_flag(reader.factors, posts[entry.1].post, posts[entry.2].post, reader.now)
  }

  prove every at, signed in posts { identical(listed[at].ticket, signed.post.ticket) }
  pairs = shown.map(((_, bid_at, offer_at)) => Pair(reader, listed[bid_at], listed[offer_at]))
  Book {
    month: reader.factors.month,
    rates: month_rates(reader.factors),
    bids,
    offers,
    pairs,
    pair_count: met.size,
  }
}

// Returns how many of the pairs each post is in.
fn meeting_counts(post_count: Size, met: [(Size, Size)]) -> List<Int> {
  claim result.size == post_count
  claim every at, count in result {
    count == met.count(pair => pair.0 == at) + met.count(pair => pair.1 == at)
  }

  var counts = List.filled(post_count, 0)
  for (bid_at, offer_at) in met {
    counts[bid_at] += 1
    counts[offer_at] += 1
  }

  counts
}

// Returns the few pairs with the widest margins, widest first, each after its margin.
fn widest(
  factors: MonthFactors,
  listed: [Listing],
  met: [(Size, Size)],
) -> List<(Width, Size, Size)> {
  claim result.size == min(met.size, max_pairs_shown)
  claim every entry in result { met.has((entry.1, entry.2)) }

  var best = List<(Width, Size, Size)>()
  for (bid_at, offer_at) in met {
    width = width_of(factors, listed[bid_at].ticket, listed[offer_at].ticket)
      else panic("a pair that meets can be compared")

    best.insert(
      best.partition_point(other => not width.comes_before(other.0)),
      (width, bid_at, offer_at),
    )
    best.truncate(max_pairs_shown)
  }

  best
}

// ## For claims

spec fn Book.is_book_of(self, posts: [SignedPost], reader: Viewpoint) -> Bool {
  opaque

  has_every_post = lists_side(@bids, :bid, posts) and lists_side(@offers, :offer, posts)
  rows_are_right = every row in @bids + @offers {
    any signed in posts { shows(row, signed, reader, posts) }
  }

  pairs_are_counted = @pair_count == pair_count(reader, posts.map(signed => signed.post))
    and @pairs.size == min(@pair_count, 6)
  pairs_meet = every pair in @pairs { pair.verdict.is_met and pair.is_sound(reader.factors) }
  pairs_are_posted = every pair in @pairs {
    (any signed in posts { shows(pair.bid, signed, reader, posts) })
      and (any signed in posts { shows(pair.offer, signed, reader, posts) })
  }

  has_every_post and rows_are_right and pairs_are_counted and pairs_meet and pairs_are_posted
}

spec fn Book.marks_suspects(self, reader: Viewpoint) -> Bool {
  opaque

  has_right_marks(@bids, reader, @offers.map(row => row.ticket))
    and has_right_marks(@offers, reader, @bids.map(row => row.ticket))
}

// Each of that side's posts has one row, and there are no others.
spec fn lists_side(rows: [Listing], side: Side, posts: [SignedPost]) -> Bool {
  is_permutation(
    rows.map(row => row.id),
    posts.filter(signed => signed.post.ticket.side == side).map(signed => signed.id),
  )
}

spec fn shows(row: Listing, signed: SignedPost, reader: Viewpoint, posts: [SignedPost]) -> Bool {
  opaque

  others = posts.map(other => other.post)
  row.id == signed.id
    and row.ticket == signed.post.ticket
    and row.figure == figure_of(reader, signed.post.ticket)
    and row.meets
      == offers_met(reader.factors, signed.post, others, reader.now)
        + bids_met(reader.factors, signed.post, others, reader.now)
}

spec fn pair_count(reader: Viewpoint, posts: [Post]) -> Int {
  posts.sum(bid => offers_met(reader.factors, bid, posts, reader.now))
}
