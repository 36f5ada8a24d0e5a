// The form that posts a bid or an offer.
import browser
import editing { Draft }
import router
import widgets/dialog
import widgets/toasts
import ../../share/terms { Side, Terms }
import ../../share/ticket { Ticket, open_month }
import ../../src/catalog { Catalog }
import ../../src/posts
import ./delivery_fields { DeliveryFields }
import ./expiry_field { ExpiryField, Span }
import ./forms { Field, FormButtons, QuoteFields }
import ./server_clock
import ./ticket_preview { TicketPreview }

// What a ticket starts from.
pub type Start =
  | fresh(side: Side, terms: Terms)
  | replacing(id: Text, earlier: Ticket)
  | again(earlier: Ticket)
  | countering(suggested: Ticket)

var start: Start? = none

pub live is_ticket_open = @start is not none

pub fn open_ticket(from: Start) { @start = from }

task close_at_back_or_forward {
  // This captures, so that the form has gone before the router would keep its typing for later.
  window.on_popstate(_ => @start = none, capture: true)

  // If the move leaves the site, the browser may keep the page as it is for a later return.
  window.on_pagehide(_ => @start = none)
}

// The layout draws this, so that a ticket stays open even if the post that it began from expires.
pub view TicketDialog(desk: Catalog) {
  if @start is some(from) {
    <TicketForm from={from} desk={desk} on.close={@start = none}/>
  }
}

// A repriced post keeps its expiry, and any other ticket starts with 4 hours to run.
fn first_span(from: Start, opened_at: Moment) -> Span? {
  if from is :replacing(_, _) { none } else { Span { lifetime: :session, start: opened_at } }
}

fn fill_in(edit draft: Draft<Ticket>, from: Start, opened_at: Moment) {
  match from {
    :fresh(side, terms) => {
      draft.side.set(side)
      draft.place.set(terms.place)
      draft.price.currency.set(terms.currency)
      draft.price.unit.set(terms.unit)
    }
    :replacing(_, said) | :again(said) | :countering(said) => draft.set(said)
  }

  if first_span(from, opened_at) is some(span) { draft.expires_at.set(span.end()) }
}

fn send(from: Start, said: Ticket) {
  if from is :replacing(old_id, _) {
    id = await Server.posts.replace(old_id, said)
    if router.segments().has(old_id) { router.replace("/posts/{id}") }
  } else {
    _ = await Server.posts.add(said)
  }

  toasts.show("Your {said.side.name} is on the board.", kind: :success)
}

view TicketForm(from: Start, desk: Catalog, on.close) {
  var opened_at = server_clock.now()
  var span = first_span(from, @opened_at)
  var draft = Draft<Ticket>.blank().preset((edit new) => fill_in(edit new, from, @opened_at))
  live side = @draft.side.value() else :bid

  <dialog.Dialog class="ticket {@side.name}" aria-label="New {@side.name}" on.close={on.close()}>
    <h2>
      if @side is :bid { "Bid to buy" } else { "Offer to sell" }
    </h2>
    if from is :replacing(_, earlier) { <p class="muted">"This replaces {earlier.label()}."</p> }
    <form
      edits={edit @draft}
      key={from}
      data-never-store=""
      on.submit={
        await send(from, form)
        on.close()
      }
    >
      <QuoteFields label="Price" quote={edit @draft.price} desk={desk} autofocus/>
      <DeliveryFields draft={edit @draft} desk={desk} first_month={open_month(@opened_at)}/>
      <ExpiryField expires_at={edit @draft.expires_at} span={edit @span}/>
      <Field
        label="Note (optional)"
        value={edit @draft.note}
        placeholder="Counterparty, quality or payment"
      />
      <TicketPreview said={@draft.value()}/>
      <FormButtons accept="Post the {@side.name}" on.cancel={on.close()}/>
    </form>
  </dialog.Dialog>
}
