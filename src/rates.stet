// The figures that conversions rest on. Everyone on the desk reads them, and a desk head keeps
// them.
import calls { Edit }
import server/backend { Staff, Tx, User }
import ../share/money { Currency, PerDollar }
import ../share/terms { Route }
import ./rate_sheet { RateSheet }
import ./state { ExchangeRate, State }

pub data ListedRate { key currency: Currency, per_dollar: PerDollar?, set_at: Moment? }

// Lists every currency but the dollar, whether or not it has a rate.
export query exchange_rates(_user: User, db: State) -> List<ListedRate> {
  Currency.all.filter(currency => currency != :usd).map(currency => {
    rate = db.exchange_rates.get(currency.code)
    ListedRate { currency, per_dollar: rate?.per_dollar, set_at: rate?.set_at }
  })
}

// A blank clears the rate. Saving the same figure again confirms it, so its age starts over.
export mutation set_exchange_rate(
  _head: Staff,
  edit db: State,
  edit tx: Tx,
  currency: Currency,
  change: Edit<PerDollar?>,
) -> PerDollar? {
  if currency is :usd { fail calls.invalid("A dollar is always worth a dollar.") }
  typed = change.over(db.exchange_rates.get(currency.code)?.per_dollar)
  match typed {
    some(per_dollar) =>
      db.exchange_rates.put(currency.code, ExchangeRate { per_dollar, set_at: tx.now })
    none => db.exchange_rates.remove(currency.code)
  }

  typed
}

pub fn sheet(db: State) -> RateSheet {
  // It has just the figures that are saved.
  claim every currency: Currency {
    result.exchange_rates.get(currency) == db.exchange_rates.row(currency.code)?.per_dollar
  }

  claim every unit: Text { result.units.get(unit) == db.units.row(unit) }
  claim every route: Route {
    result.freight.get(route) == db.freight.row(route.ends())?.cost
  }

  var found = RateSheet { exchange_rates: Map(), units: Map(), freight: Map() }
  for currency in Currency.all {
    if db.exchange_rates.get(currency.code) is some(rate) {
      found.exchange_rates[currency] = rate.per_dollar
    }
  }

  for row in db.units.all() { found.units[row.key()] = row.value() }
  for row in db.freight.all() {
    (origin, destination) = row.key()
    found.freight[Route { origin, destination }] = row.value().cost
  }

  found
}
