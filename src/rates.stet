// The figures that conversions rest on. Everyone on the desk reads them, and a desk head keeps
// them.
import calls { Edit }
import time { YearMonth }
import server/backend { Staff, Tx, User }
import ../share/money { Currency, PerDollar, Quote, with_premium }
import ../share/terms { Route }
import ../share/ticket { month_label, open_month }
import ./rate_sheet { RateSheet }
import ./state { ExchangeRate, Forwards, State }

pub data ListedRate { key currency: Currency, per_dollar: PerDollar?, set_at: Moment? }

// Lists every currency but the dollar, whether or not it has a spot rate.
export query exchange_rates(_user: User, db: State) -> List<ListedRate> {
  Currency.all.filter(currency => currency != :usd).map(currency => {
    rate = db.exchange_rates.get(currency.code)
    ListedRate { currency, per_dollar: rate?.per_dollar, set_at: rate?.set_at }
  })
}

// A blank clears spot. Saving the same figure again confirms it, so its age starts over.
export mutation set_exchange_rate(
  _head: Staff,
  edit db: State,
  edit tx: Tx,
  currency: Currency,
  change: Edit<PerDollar?>,
) -> PerDollar? {
  check_has_rates(currency)
  typed = change.over(db.exchange_rates.get(currency.code)?.per_dollar)
  match typed {
    some(per_dollar) =>
      db.exchange_rates.put(currency.code, ExchangeRate { per_dollar, set_at: tx.now })
    none => db.exchange_rates.remove(currency.code)
  }

  // A month that's over has no say in what spot may be.
  _ = db.forwards.update(currency.code, forwards => forwards.premiums.forget_ended(tx.now))
  check_month_rates(db, currency)
  typed
}

pub fn check_has_rates(currency: Currency) {
  if currency is :usd { fail calls.invalid("A dollar is always worth a dollar.") }
}

// Call this after a change to spot or to the premiums. If it fails, none of the change is saved.
pub fn check_month_rates(db: State, currency: Currency) {
  month = db.first_bad_month(currency.code) else return
  is_too_low = forwards_of(db, currency).premiums.saved[month].figure < 0
  limit = if is_too_low { "at or below 0" } else { "above 1,000,000" }
  fail calls.invalid("That would put the {currency.code} rate for {month_label(month)} {limit}.")
}

pub fn forwards_of(db: State, currency: Currency) -> Forwards {
  db.forwards.get(currency.code) else Forwards {}
}

// Returns the figures for one delivery month.
pub fn sheet(db: State, month: YearMonth, now: Moment) -> RateSheet {
  // It has just the figures that are saved.
  claim result.month == month
  claim every currency: Currency {
    result.exchange_rates.get(currency)?.units == rate_in_millionths(db, currency, month, now)
  }

  claim every currency: Currency {
    result.spots.get(currency) == db.exchange_rates.row(currency.code)?.per_dollar
  }

  claim every unit: Text { result.units.get(unit) == db.units.row(unit) }
  claim every route: Route { result.freight.get(route) == cost_in(db, route, month, now) }

  var found = RateSheet { month }
  for currency in Currency.all {
    spot = db.exchange_rates.get(currency.code)?.per_dollar else continue
    forwards = forwards_of(db, currency)
    found.spots[currency] = spot
    if forwards.premiums.get(month, now) is some(premium) {
      found.premiums[currency] = premium.figure
      found.exchange_rates[currency] =
        with_premium(spot, premium.figure) else panic("every save checks the range")
    } else if forwards.fallback is :use_spot {
      found.exchange_rates[currency] = spot
    }
  }

  for row in db.units.all() { found.units[row.key()] = row.value() }
  for row in db.freight.all() {
    (origin, destination) = row.key()
    (route, freight) = (Route { origin, destination }, row.value())
    own = freight.months.get(month, now)?.figure
    found.freight[route] = own else freight.cost
    if own is not none { _ = found.routes_with_own_cost.add(route) }
  }

  found
}

// ## For claims

spec fn rate_in_millionths(db: State, currency: Currency, month: YearMonth, now: Moment) -> Int? {
  spot = try db.exchange_rates.row(currency.code)?.per_dollar
  premium = db.forwards.row(currency.code)?.premiums.saved.get(month)?.figure
  if premium is some(added) and open_month(now) <= month { return spot.units + added.units }
  if db.forwards.row(currency.code)?.fallback == :no_rate { none } else { spot.units }
}

spec fn cost_in(db: State, route: Route, month: YearMonth, now: Moment) -> Quote? {
  freight = try db.freight.row(route.ends())
  if freight.months.saved.get(month) is some(own) and open_month(now) <= month { return own.figure }
  freight.cost
}
