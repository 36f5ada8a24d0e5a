// One month's bids and offers, side by side.
import extra/data_table
import ../../share/terms { Side, Terms }
import ../../share/ticket { Ticket, month_label }
import ../../src/board { Book }
import ../../src/listings { Listing }
import ./authors { Author }
import ./flags { Flag, MeetingPairs }
import ./server_clock { TimeFromNow }

pub view MonthBook(book: Book, terms: Terms) {
  live month = month_label(book.month)

  <div class="book">
    <hgroup>
      <h2>{@month}</h2>
      <p class="month-rates">
        for rate in book.rates { <span class.warning={rate.is_missing}>{rate.text}</span> }
      </p>
    </hgroup>
    if book.pair_count > 0 { <MeetingPairs book={book}/> }
    <BookSide side={:bid} month={@month} listed={book.bids} terms={terms}/>
    <BookSide side={:offer} month={@month} listed={book.offers} terms={terms}/>
  </div>
}

view BookSide(side: Side, month: Str, listed: List<Listing>, terms: Terms) {
  live columns = [
    data_table.column("figure", "{side.title} per {terms.unit} at {terms.place}", has_data: false),
    data_table.column("posted", "As posted", has_data: false),
    data_table.column("trader", "Trader", has_data: false),
  ]
  live table = data_table.table(listed, listing => listing.id, @columns)

  if listed.is_empty() {
    <p class="empty-side">"No {side.name}s for {month}"</p>
    return
  }
  <div class="book-side {side.name}">
    <data_table.Table table={@table} label="{side.title}s for {month}" cards={false}>
      view cell(listing, field) {
        match field {
          "figure" => <PriceCell listing={listing}/>
          "posted" => <PostedPrice said={listing.ticket}/>
          else => <TraderCell listing={listing}/>
        }
      }
    </data_table.Table>
    if @table.page_count > 1 { <data_table.Footer table={@table}/> }
  </div>
}

view PriceCell(listing: Listing) {
  <a class="row-link" href="/posts/{listing.id}">
    match listing.figure {
      :converted(price) => <strong class="price">{price}</strong>
      :unconverted(_) => <span class="price badge">"Unconverted"</span>
    }
  </a>
  if listing.meets > 0 { <Flag>"Meets {listing.meets}"</Flag> }
  if listing.figure is :unconverted(reason) { <small>{reason}</small> }
  if listing.not_compared is some(reason) {
    <small class="not-compared">"Not compared: {reason}"</small>
  }
}

pub view PostedPrice(said: Ticket) {
  <div>
    <span class="posted">{said.price.label()}</span>
    <small>
      {said.place}
      if said.tons is some(tons) { " · {tons.with_commas()} t" }
    </small>
  </div>
}

view TraderCell(listing: Listing) {
  <span class="trader">
    if listing.is_mine { <b>"You"</b> } else { <Author listing={listing}/> }
  </span>
  <small>"Expires " <TimeFromNow at={listing.ticket.expires_at}/></small>
}
