// One post in full, over the board.
import locale
import ../../share/ticket { month_label }
import ../../src/countering { Counter }
import ../../src/details { PostDetails }
import ./author_buttons { AuthorButtons }
import ./authors { Author }
import ./board_screen { BoardLayout }
import ./connection
import ./flags { PairCards }
import ./sheets { BoardSheet, Line, Working }
import ./ticket_form { open_ticket }

view PostSheet(id: Text) at "/posts/{id}" in BoardLayout {
  live found = await Server.details.of_post(id)
  live title = if @found?.listing.ticket is some(said) {
    "{said.side.title} for {month_label(said.month)}"
  } else {
    "Not on the board"
  }

  <BoardSheet title={@title}>
    if @found is some(shown) {
      <Headline shown={shown}/>
      if shown.counter is some(counter) and not connection.is_out_of_date {
        <CounterButton counter={counter}/>
      }
      <Facts shown={shown}/>
      if shown.listing.figure is :converted(price) {
        <h3>"The arithmetic"</h3>
        <Working parts={shown.working}>
          <Line title="Rounded once" outcome="{price}/{shown.terms.unit}"/>
        </Working>
      }
      if not shown.pairs.is_empty() and not connection.is_out_of_date {
        side = shown.listing.ticket.side
        <h3>"Against the month's {side.opposite().name}s"</h3>
        <PairCards pairs={shown.pairs} hidden_side={side}/>
      }
    } else {
      <p class="empty">"This post has expired or been withdrawn."</p>
    }
  </BoardSheet>
}

view Headline(shown: PostDetails) {
  <div class="row headline {shown.listing.ticket.side.name}">
    match shown.listing.figure {
      :converted(price) => <p>
        <strong>{price}</strong> " per {shown.terms.unit} at {shown.terms.place}"
      </p>
      :unconverted(reason) => <p>
        <strong>"Unconverted"</strong> " {reason}. "
        if shown.is_month_over { "That month is over." } else { "The desk head can add it." }
      </p>
    }
    if shown.status != :live {
      <span class="badge warning">
        "This has {if shown.status is :expired { "expired" } else { "been withdrawn" }}"
      </span>
    }
    if shown.listing.is_mine and shown.status is :live {
      <AuthorButtons id={shown.listing.id} said={shown.listing.ticket}/>
    }
  </div>
}

view CounterButton(counter: Counter) {
  live side = counter.ticket.side

  <div class="counter">
    <button class="primary {@side.name}" on.click={open_ticket(:countering(counter.ticket))}>
      "{@side.title} at this price"
    </button>
    if counter.not_compared is some(reason) {
      <small class="muted">"{reason}, so the two won't be flagged."</small>
    }
  </div>
}

view Facts(shown: PostDetails) {
  live said = shown.listing.ticket

  <dl class="facts">
    <dt>"As posted"</dt>
    <dd>"{@said.price.label()} at {@said.place}"</dd>
    if @said.tons is some(tons) {
      <dt>"Volume"</dt>
      <dd>"{tons.with_commas()} t"</dd>
    }
    <dt>"Posted"</dt>
    <dd>"{locale.date_time(shown.posted_at)}, by " <Author listing={shown.listing}/></dd>
    <dt>"Good until"</dt>
    <dd>{locale.date_time(@said.expires_at)}</dd>
    if not @said.note.is_blank() {
      <dt>"Note"</dt>
      <dd>{@said.note}</dd>
    }
  </dl>
}
