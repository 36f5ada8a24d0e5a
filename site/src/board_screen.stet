// The price board.
import time { YearMonth }
import widgets/tabs
import ../../share/terms { Side, Terms }
import ../../src/account
import ../../src/board { Board }
import ../../src/catalog
import ./alerts { Alerts }
import ./books { MonthBook }
import ./connection { OutOfDateNotice }
import ./exchange_rates { RateTicker }
import ./layout { Shell }
import ./month_tabs { MonthTabs }
import ./terms_picker { TermsPicker, Welcome }
import ./ticket_form { open_ticket }

view BoardScreen() at "/" in BoardLayout {}

// The board is a layout, so that it stays in place under the sheet for a post.
pub view BoardLayout(children: view()) in Shell {
  live me = await Server.account.me()
  live desk = await Server.catalog.list()
  live current = await Server.board.current()

  <title>"Board · Soybean Desk"</title>
  if @current is some(shown) {
    <header class="board-header">
      <hgroup>
        <h1>"Price board"</h1>
        <RateTicker/>
      </hgroup>
      <TermsPicker saved={shown.terms} desk={@desk}/>
      <PostButtons terms={shown.terms}/>
    </header>
    <OutOfDateNotice/>
    <Books shown={shown}/>
    <Alerts shown={shown}/>
    children()
  } else {
    <Welcome desk={@desk} is_head={@me.is_head}/>
  }
}

view PostButtons(terms: Terms) {
  <div class="row post-buttons">
    for side in Side.all {
      <button class="primary {side.name}" on.click={open_ticket(:fresh(side, terms))}>
        "Post {side.with_article}"
      </button>
    }
  </div>
}

view Books(shown: Board) {
  var picked: YearMonth? = none

  // A month's tab goes with its last post, and the board then shows every month again.
  live month = shown.books.first_where(book => book.month == @picked)?.month

  task forget_ended_month {
    restart on @month

    @picked = @month
  }

  if shown.books.is_empty() {
    <p class="empty">
      if connection.is_out_of_date {
        "There were no bids or offers when the connection was lost."
      } else {
        "There are no live bids or offers. Whatever is posted will show here at once."
      }
    </p>
    return
  }
  <MonthTabs books={shown.books} selected={@month} on.select={@picked = value}/>
  <tabs.Panel id="months" class="stack books" class.out-of-date={connection.is_out_of_date}>
    for book in shown.books if @month is none or book.month == @month {
      <MonthBook book={book} terms={shown.terms}/>
    }
  </tabs.Panel>
  <small class="muted">
    "Open any price or flag for its arithmetic. A flag counts the freight straight from the offer to the bid, so its margin can differ from the gap between their prices at {shown.terms.place}."
  </small>
}
