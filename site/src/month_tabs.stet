// A tab for each delivery month, which shows its best bid and offer.
import time { YearMonth }
import widgets/tabs
import ../../share/ticket { month_label }
import ../../src/board { Book }
import ../../src/listings { Listing }
import ./connection
import ./flags { Flag }

pub view MonthTabs(books: [Book], selected: YearMonth?, on.select: YearMonth?) {
  live choices: List<YearMonth?> = [none] + books.map(book => some(book.month))
  live status = if connection.is_out_of_date { "listed" } else { "live" }

  <tabs.Tabs
    id="months"
    class="month-tabs"
    class.out-of-date={connection.is_out_of_date}
    aria-label="Delivery month"
    items={@choices}
    selected={selected}
    on.select={on.select(value)}
  >
    view label(month) {
      match books.first_where(book => book.month == month) {
        some(book) => <Summary
          title={month_label(book.month)}
          bids={best(book.bids)}
          offers={best(book.offers)}
          pairs={book.pair_count}
        />
        none => <Summary
          title="All months"
          bids="{books.sum(book => book.bids.size)} {@status}"
          offers="{books.sum(book => book.offers.size)} {@status}"
        />
      }
    }
  </tabs.Tabs>
}

view Summary(title: Str, bids: Str, offers: Str, pairs: Int = 0) {
  <span>
    <strong>{title}</strong> if pairs > 0 { <Flag>"{pairs}"</Flag> }
  </span>
  <span class="bid">"Bid " <b>{bids}</b></span>
  <span class="offer">"Offer " <b>{offers}</b></span>
}

fn best(side: [Listing]) -> Text {
  if side.first()?.figure is some(:converted(price)) { price } else { "—" }
}
