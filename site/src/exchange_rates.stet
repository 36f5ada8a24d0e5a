// The list of spot rates, and the form that sets one.
import editing { Draft }
import ../../share/money
import ../../src/rates { ListedRate }
import ./dialogs { FormDialog }
import ./forms { Field }
import ./server_clock { TimeFromNow }

pub view ExchangeRates(listed: [ListedRate], may_edit: Bool) {
  <section id="exchange-rates">
    <header><h2>"Spot exchange rates"</h2></header>
    <ul class="list">
      for rate in listed { <RateRow rate={rate} may_edit={may_edit}/> }
    </ul>
  </section>
}

view RateRow(rate: ListedRate, may_edit: Bool) {
  var is_editing = false

  <li>
    <div>
      {rate.currency.title}
      if rate.set_at is some(set_at) {
        <small>"Updated " <TimeFromNow at={set_at} is_past={true}/></small>
      }
    </div>
    match rate.per_dollar {
      some(per_dollar) => <strong class="number">
        "{money.plain(per_dollar)} {rate.currency.code} per USD"
      </strong>
      none => <span class="muted">"No rate"</span>
    }
    if may_edit {
      <button
        class="small"
        aria-label="Set the {rate.currency.code} rate"
        on.click={@is_editing = true}
      >
        "Set"
      </button>
    }
    if @is_editing { <RateEditor rate={rate} on.close={@is_editing = false}/> }
  </li>
}

view RateEditor(rate: ListedRate, on.close) {
  var draft = Draft.of(rate.per_dollar)

  <FormDialog
    title={rate.currency.title}
    on.close={on.close()}
    edits={edit @draft}
    key={rate.currency}
    on.submit={
      await Server.rates.set_exchange_rate(rate.currency, form)
      on.close()
    }
  >
    <Field label="{rate.currency.code} per USD" value={edit @draft} inputmode="decimal" autofocus/>
    <p class="muted">
      "This is spot, so it moves every month's rate. Leave it blank to clear it. The premiums are kept, but posts that need a rate will be marked unconverted."
    </p>
  </FormDialog>
}

// One line with the spot rates that are set, and how old each is.
pub view RateTicker() {
  live listed = Server.rates.exchange_rates()

  <p class="ticker">
    for rate in @listed else [] {
      (some(per_dollar), some(set_at)) = (rate.per_dollar, rate.set_at) else continue
      <span>
        "Spot "
        <b>"USD/{rate.currency.code} {money.plain(per_dollar)}"</b>
        " updated "
        <TimeFromNow at={set_at} is_past={true}/>
      </span>
    }
  </p>
}
