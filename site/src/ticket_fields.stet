// The fields of the form that posts a bid or an offer.
import editing { Draft }
import time { YearMonth }
import ../../share/ticket { Ticket, max_months_ahead, month_label }
import ../../src/catalog { Catalog }
import ./forms { CurrencyOptions, Field, PlaceOptions, UnitOptions }

pub table Lifetime | label: Str | length: Duration {
  brief            | "15 min"   | 15m
  hour             | "1 hour"   | 1h
  session          | "4 hours"  | 4h
  day              | "1 day"    | 24h
  week             | "1 week"   | 168h
}

// The field shows no seconds, so this drops them.
pub fn from_now(lifetime: Lifetime, now: Moment) -> Moment {
  Moment.from_ms((now + lifetime.length).ms() / 60_000 * 60_000)
}

pub view PriceFields(edit draft: Draft<Ticket>, desk: Catalog) {
  <div class="fields">
    <Field label="Price" value={edit @draft.price.amount} inputmode="decimal" required autofocus/>
    <label>"Currency" <select value={edit @draft.price.currency}><CurrencyOptions/></select></label>
    <div>
      <label>
        "Per" <select value={edit @draft.price.unit}><UnitOptions desk={desk}/></select>
      </label>
    </div>
  </div>
}

pub view DeliveryFields(edit draft: Draft<Ticket>, desk: Catalog, first_month: YearMonth) {
  <div class="fields">
    <div>
      <label>
        "Month"
        <select value={edit @draft.month} required>
          <option value=""></option>
          for ahead in 0..=max_months_ahead {
            month = first_month.plus_months(ahead) else continue
            <option value="{month}">{month_label(month)}</option>
          }
        </select>
      </label>
    </div>
    <div>
      <label>"Place" <select value={edit @draft.place}><PlaceOptions desk={desk}/></select></label>
    </div>
    <Field label="Metric tons" value={edit @draft.tons} inputmode="numeric" placeholder="Optional"/>
  </div>
}

pub view ExpiryField(edit expires_at: Draft<Moment>) {
  <div class="stack expiry">
    <Field label="Expires" type="datetime-local" value={edit @expires_at} required/>
    <div class="row" role="group" aria-label="Expire in">
      for lifetime in Lifetime.all {
        <button
          type="button"
          class="small"
          on.click={@expires_at.set(from_now(lifetime, Clock.now()))}
        >
          {lifetime.label}
        </button>
      }
    </div>
  </div>
}
