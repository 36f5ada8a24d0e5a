// The live bids and offers, by month, in the reader's terms.
import time { YearMonth }
import server/backend { Now, User }
import ../share/terms { Terms }
import ./access
import ./listings { Listing, best_first }
import ./rates
import ./reading
import ./state { State }

// Each side has its best price first.
pub data Book { key month: YearMonth, bids: List<Listing>, offers: List<Listing> }
pub data Board { terms: Terms, books: List<Book> }

// Returns none until the reader has chosen their terms.
export query current(user: User, db: State, now: Now) -> Board? {
  terms = try reading.terms_of(db, user.id)
  (sheet, posts) = (rates.sheet(db), access.live_posts(db, user, now))
  var books = List<Book>()
  for month in Set.of(posts.map(signed => signed.post.ticket.month).sorted()) {
    in_month = posts.filter(signed => signed.post.ticket.month == month)
    bids = best_first(sheet, terms, in_month.filter(signed => signed.post.ticket.side is :bid))
    offers = best_first(sheet, terms, in_month.filter(signed => signed.post.ticket.side is :offer))
    books.push(Book {
      month,
      bids: bids.map(signed => Listing(db, user, sheet, terms, signed)),
      offers: offers.map(signed => Listing(db, user, sheet, terms, signed)),
    })
  }

  Board { terms, books }
}
