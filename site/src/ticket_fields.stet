// The fields of the form that posts a bid or an offer.
import editing { Draft }
import time { YearMonth }
import ../../share/ticket { Ticket, max_months_ahead, month_label }
import ../../src/catalog { Catalog }
import ./forms { Field, PlaceOptions }
import ./server_clock

pub table Lifetime | label: Str | length: Duration {
  brief            | "15 min"   | 15m
  hour             | "1 hour"   | 1h
  session          | "4 hours"  | 4h
  day              | "1 day"    | 24h
  week             | "1 week"   | 168h
}

// A lifetime, and when it was chosen by the server's clock.
pub data Span { lifetime: Lifetime, start: Moment }

// The field shows no seconds, so this drops them.
pub fn Span.end(self) -> Moment {
  Moment.from_ms((@start + @lifetime.length).ms() / 60_000 * 60_000)
}

pub view DeliveryFields(edit draft: Draft<Ticket>, desk: Catalog, first_month: YearMonth) {
  <div class="fields">
    <div>
      <label>
        "Month"
        <select value={edit @draft.month} required>
          <option value=""></option>
          for ahead in 0..=max_months_ahead {
            month = first_month.plus_months(ahead) else continue
            <option value="{month}">{month_label(month)}</option>
          }
        </select>
      </label>
    </div>
    <div>
      <label>"Place" <select value={edit @draft.place}><PlaceOptions desk={desk}/></select></label>
    </div>
    <Field label="Metric tons" value={edit @draft.tons} inputmode="numeric" placeholder="Optional"/>
  </div>
}

// `preset` is the span that the field starts with, if it has one.
pub view ExpiryField(edit expires_at: Draft<Moment>, preset: Span?) {
  var chosen = preset

  fn choose(span: Span) {
    @chosen = span
    @expires_at.set(span.end())
  }

  // A device that has just woken may not have heard the time yet. A time that's typed stays.
  task recount {
    restart on @chosen

    span = @chosen else return
    correction = await server_clock.next_correction()
    if correction.abs() > 30s and @expires_at.value() == span.end() {
      choose(Span { ..span, start: span.start + correction })
    }
  }

  <div class="stack expiry">
    <Field label="Expires" type="datetime-local" value={edit @expires_at} required/>
    <div class="row" role="group" aria-label="Expire in">
      for lifetime in Lifetime.all {
        <button
          type="button"
          class="small"
          on.click={choose(Span { lifetime, start: server_clock.now() })}
        >
          {lifetime.label}
        </button>
      }
    </div>
  </div>
}
