// A ticket's expiry, which is typed or is set by a button.
import editing { Draft }
import ./forms { Field }
import ./server_clock

pub table Lifetime | label: Str | length: Duration {
  brief            | "15 min"   | 15m
  hour             | "1 hour"   | 1h
  session          | "4 hours"  | 4h
  day              | "1 day"    | 24h
  week             | "1 week"   | 168h
}

// A lifetime, and when it was chosen by the server's clock.
pub data Span { lifetime: Lifetime, start: Moment }

// The field shows no seconds, so this drops them.
pub fn Span.end(self) -> Moment {
  Moment.from_ms((@start + @lifetime.length).ms() / 60_000 * 60_000)
}

// A late reply can move the page's clock by some seconds. The field only shows minutes, so it isn't
// changed under the trader's eyes for half of one or less.
const max_ignored_correction = 30s

// `span` is what last set the field, if anything has.
pub view ExpiryField(edit expires_at: Draft<Moment>, edit span: Span?) {
  fn set(span: Span) {
    @span = span
    @expires_at.set(span.end())
  }

  // A device that has just woken may not have heard the time yet. A time that's typed stays.
  task follow_correction {
    restart on @span

    counted = @span else return
    correction = await server_clock.next_correction()
    if correction.abs() > max_ignored_correction and @expires_at.value() == counted.end() {
      set(Span { ..counted, start: counted.start + correction })
    }
  }

  <div class="stack expiry">
    <Field label="Expires" type="datetime-local" value={edit @expires_at} required/>
    <div class="row" role="group" aria-label="Expire in">
      for lifetime in Lifetime.all {
        <button
          type="button"
          class="small"
          on.click={set(Span { lifetime, start: server_clock.now() })}
        >
          {lifetime.label}
        </button>
      }
    </div>
  </div>
}
