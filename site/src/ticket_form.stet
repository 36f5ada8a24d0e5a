// The form that posts a bid or an offer.
import editing { Draft }
import time { YearMonth }
import widgets/dialog
import widgets/toasts
import ../../share/terms { Side, Terms }
import ../../share/ticket { Ticket, max_months_ahead, month_label, open_month }
import ../../src/catalog { Catalog }
import ../../src/posts
import ./forms { CurrencyOptions, Field, FormButtons, PlaceOptions, UnitOptions }

table Lifetime | label: Str | length: Duration {
  brief        | "15 min"   | 15m
  hour         | "1 hour"   | 1h
  session      | "4 hours"  | 4h
  day          | "1 day"    | 24h
  week         | "1 week"   | 168h
}

// The field shows no seconds, so this drops them.
fn from_now(lifetime: Lifetime, now: Moment) -> Moment {
  Moment.from_ms((now + lifetime.length).ms() / 60_000 * 60_000)
}

// A new ticket starts in its author's own terms.
pub view TicketDialog(side: Side, terms: Terms, desk: Catalog, on.close) {
  var opened_at = Clock.now()
  var draft = Draft<Ticket>.blank().preset((edit new) => {
    new.side.set(side)
    new.place.set(terms.place)
    new.price.currency.set(terms.currency)
    new.price.unit.set(terms.unit)
    new.expires_at.set(from_now(:session, @opened_at))
  })

  <dialog.Dialog class="ticket {side.name}" aria-label="New {side.name}" on.close={on.close()}>
    <h2>
      if side is :bid { "Bid to buy" } else { "Offer to sell" }
    </h2>
    <form
      edits={edit @draft}
      key={side}
      data-never-store=""
      on.submit={
        _ = await Server.posts.add(form)
        toasts.show("Your {side.name} is on the board.", kind: :success)
        on.close()
      }
    >
      <PriceFields draft={edit @draft} desk={desk}/>
      <DeliveryFields draft={edit @draft} desk={desk} first_month={open_month(@opened_at)}/>
      <ExpiryField expires_at={edit @draft.expires_at}/>
      <Field
        label="Note (optional)"
        value={edit @draft.note}
        placeholder="Counterparty, quality or payment"
      />
      <FormButtons accept="Post the {side.name}" on.cancel={on.close()}/>
    </form>
  </dialog.Dialog>
}

view PriceFields(edit draft: Draft<Ticket>, desk: Catalog) {
  <div class="fields">
    <Field label="Price" value={edit @draft.price.amount} inputmode="decimal" required autofocus/>
    <label>"Currency" <select value={edit @draft.price.currency}><CurrencyOptions/></select></label>
    <div>
      <label>
        "Per" <select value={edit @draft.price.unit}><UnitOptions desk={desk}/></select>
      </label>
    </div>
  </div>
}

view DeliveryFields(edit draft: Draft<Ticket>, desk: Catalog, first_month: YearMonth) {
  <div class="fields">
    <div>
      <label>
        "Month"
        <select value={edit @draft.month} required>
          <option value=""></option>
          for ahead in 0..=max_months_ahead {
            month = first_month.plus_months(ahead) else continue
            <option value="{month}">{month_label(month)}</option>
          }
        </select>
      </label>
    </div>
    <div>
      <label>"Place" <select value={edit @draft.place}><PlaceOptions desk={desk}/></select></label>
    </div>
    <Field label="Tons" value={edit @draft.tons} inputmode="numeric" placeholder="Optional"/>
  </div>
}

view ExpiryField(edit expires_at: Draft<Moment>) {
  <div class="stack expiry">
    <Field label="Expires" type="datetime-local" value={edit @expires_at} required/>
    <div class="row" role="group" aria-label="Expire in">
      for lifetime in Lifetime.all {
        <button
          type="button"
          class="small"
          on.click={@expires_at.set(from_now(lifetime, Clock.now()))}
        >
          {lifetime.label}
        </button>
      }
    </div>
  </div>
}
