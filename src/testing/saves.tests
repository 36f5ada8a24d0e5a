// What a desk head saves on Rates, sent as its forms would send it, and read back.
import calls { Edit }
import time { YearMonth }
import server/scenarios { TestClient }
import ../../share/money { Currency, Fallback, Millionths, PerDollar, Quote }
import ../../share/typed_cost { CostEntry, Whole }
import ../freight { CostForm }
import ../premiums { PremiumEntry, PremiumForm }
import ../rates
import ./samples { to_port }

// ## Exchange rates

pub fn set_rate(head: TestClient, currency: Currency, per_dollar: PerDollar?) {
  listed = head.send(Server.rates.exchange_rates())
  seen = listed.first_where(rate => rate.currency == currency)?.per_dollar
  _ = head.send(Server.rates.set_exchange_rate(currency, Edit.of(seen, per_dollar)))
}

pub fn set_premiums(head: TestClient, currency: Currency, changes: [(YearMonth, Millionths?)]) {
  seen = head.send(Server.premiums.form_for(currency))
  _ = head.send(Server.premiums.set(currency, premium_edit(seen, changes)))
}

pub fn set_fallback(head: TestClient, currency: Currency, fallback: Fallback) {
  seen = head.send(Server.premiums.form_for(currency))
  _ = head.send(Server.premiums.set(currency, Edit.of(seen, PremiumForm { ..seen, fallback })))
}

pub fn saved_premiums(client: TestClient) -> List<(YearMonth, Millionths)> {
  client.send(Server.premiums.form_for(:brl)).months
    .filter_map(entry => some((entry.month, try entry.premium)))
}

// Returns the edit that changes these months, and adds any that the form doesn't have.
pub fn premium_edit(seen: PremiumForm, changes: [(YearMonth, Millionths?)]) -> Edit<PremiumForm> {
  var typed = seen
  for (month, premium) in changes {
    typed.months.retain(entry => entry.month != month)
    typed.months.push(PremiumEntry { month, premium })
  }

  Edit.of(seen, typed)
}

// ## The freight from Sorriso to Santos

pub fn set_usual_cost(head: TestClient, cost: Quote) {
  _ = head.send(Server.freight.set_cost(to_port, usual_edit(usual_cost(head), cost)))
}

pub fn usual_cost(client: TestClient) -> Quote {
  priced = client.send(Server.freight.list()).first_where(it => it.route == to_port)
  priced?.cost else panic("the route is priced")
}

pub fn usual_edit(seen: Quote, typed: Quote) -> Edit<Whole<Quote>> {
  Edit<Whole<Quote>>.of([seen], [typed])
}

pub fn set_costs(head: TestClient, changes: [(YearMonth, Quote?)]) {
  _ = head.send(Server.freight.set_months(to_port, cost_edit(port_form(head), changes)))
}

pub fn saved_costs(client: TestClient) -> List<(YearMonth, Quote)> {
  client.send(Server.freight.list())
    .flat_map(priced => priced.months.map(it => (it.month, it.cost)))
}

pub fn port_form(client: TestClient) -> CostForm {
  client.send(Server.freight.form_for(to_port)) else panic("the route is priced")
}

// Returns the edit that changes these months, and adds any that the form doesn't have.
pub fn cost_edit(seen: CostForm, changes: [(YearMonth, Quote?)]) -> Edit<CostForm> {
  var typed = seen
  for (month, change) in changes {
    typed.months.retain(entry => entry.month != month)
    typed.months.push(CostEntry(month, change))
  }

  Edit.of(seen, typed)
}
