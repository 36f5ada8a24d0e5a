// The figures that conversions rest on. Everyone on the desk reads them, and a desk head keeps
// them.
import calls { Edit }
import time { YearMonth }
import server/backend { Staff, Tx, User }
import ../share/money { Currency, PerDollar, Quote, with_premium }
import ../share/terms { Route }
import ../share/ticket { month_label, open_month }
import ./month_factors { MonthFactors }
import ./state { ExchangeRate, Forwards, State }

pub data ListedRate { key currency: Currency, per_dollar: PerDollar?, set_at: Moment? }

// Lists every currency but the dollar, whether or not it has a spot rate.
export query exchange_rates(_user: User, db: State) -> List<ListedRate> {
  Currency.all.filter(currency => currency != :usd).map(currency => {
    rate = db.exchange_rates.get(currency.code)
    ListedRate { currency, per_dollar: rate?.per_dollar, set_at: rate?.set_at }
  })
}

// A blank clears spot. Saving the same figure again confirms it, so its age starts over.
export mutation set_exchange_rate(
  _head: Staff,
  edit db: State,
  edit tx: Tx,
  currency: Currency,
  change: Edit<PerDollar?>,
) -> PerDollar? {
  check_has_rates(currency)
  typed = change.over(db.exchange_rates.get(currency.code)?.per_dollar)
  match typed {
    some(per_dollar) =>
      db.exchange_rates.put(currency.code, ExchangeRate { per_dollar, set_at: tx.now })
    none => db.exchange_rates.remove(currency.code)
  }

  // A month that's over has no say in what spot may be.
  _ = db.forwards.update(currency.code, forwards => forwards.premiums.forget_ended(tx.now))
  check_month_rates(db, currency)
  typed
}

pub fn check_has_rates(currency: Currency) {
  if currency is :usd { fail calls.invalid("A dollar is always worth a dollar.") }
}

// Call this after a change to spot or to the premiums. If it fails, none of the change is saved.
pub fn check_month_rates(db: State, currency: Currency) {
  month = db.first_bad_month(currency.code) else return
  is_too_low = forwards_of(db, currency).premiums.saved[month].figure < 0
  limit = if is_too_low { "at or below 0" } else { "above 1,000,000" }
  fail calls.invalid("That would put the {currency.code} rate for {month_label(month)} {limit}.")
}

pub fn forwards_of(db: State, currency: Currency) -> Forwards {
  db.forwards.get(currency.code) else Forwards {}
}

// Returns the figures for one delivery month.
pub fn factors_for(db: State, month: YearMonth, now: Moment) -> MonthFactors {
  // It has just the figures that are saved, and none that's another month's.
  claim result.month == month
  claim every currency: Currency {
    result.exchange_rates.get(currency)?.units == rate_in_millionths(db, currency, month, now)
  }

  claim every currency: Currency {
    result.spots.get(currency) == db.exchange_rates.row(currency.code)?.per_dollar
  }

  claim every unit: Text { result.units.get(unit) == db.units.row(unit) }
  claim every route: Route {
    result.freight.get(route) == saved_cost(db, route, month, now)
  }

  // Once a head has ruled spot out, it never stands in for a month's rate.
  claim every currency: Currency {
    if db.forwards.row(currency.code) is some(saved)
        and saved.fallback is :no_rate
        and result.exchange_rates.has(currency) {
      saved.premiums.saved.has(month)
    }
  }

  (freight, routes_with_own_cost) = costs_in(db, month, now)
  MonthFactors {
    month,
    exchange_rates: by_currency(currency => rate_in(db, currency, month, now)),
    units: db.units.all().to_map(),
    freight,
    spots: by_currency(currency => db.exchange_rates.get(currency.code)?.per_dollar),
    premiums: by_currency(currency => forwards_of(db, currency).premiums.get(month, now)?.figure),
    routes_with_own_cost,
  }
}

fn by_currency<T: Copy>(figure_for: pure fn(Currency) -> T?) -> Map<Currency, T> {
  claim every currency: Currency { identical(result.get(currency), figure_for(currency)) }

  var found = Map<Currency, T>()
  for at, currency in Currency.all {
    invariant every other: Currency {
      identical(found.get(other), if Int(other) < at { figure_for(other) } else { none })
    }

    if figure_for(currency) is some(figure) { found[currency] = figure }
  }

  found
}

fn rate_in(db: State, currency: Currency, month: YearMonth, now: Moment) -> PerDollar? {
  claim result?.units == rate_in_millionths(db, currency, month, now)

  spot = try db.exchange_rates.get(currency.code)?.per_dollar
  forwards = forwards_of(db, currency)
  if forwards.premiums.get(month, now) is some(premium) {
    return with_premium(spot, premium.figure) else panic("every save keeps the rates in range")
  }

  if forwards.fallback is :use_spot { spot } else { none }
}

// Returns each route's cost, and the routes for which that's the month's own.
fn costs_in(db: State, month: YearMonth, now: Moment) -> (Map<Route, Quote>, Set<Route>) {
  claim every route: Route { result.0.get(route) == saved_cost(db, route, month, now) }

  var costs = Map<Route, Quote>(), with_own_cost = Set<Route>()
  for row in db.freight.all() {
    invariant every known: Route {
      costs.get(known)
        == if _rest.rows_left().has(known.ends()) {
          none
        } else {
          saved_cost(db, known, month, now)
        }
    }

    (origin, destination) = row.key()
    (route, freight) = (Route { origin, destination }, row.value())
    own = freight.months.get(month, now)?.figure
    costs[route] = own else freight.cost
    if own is not none { _ = with_own_cost.add(route) }
  }

  (costs, with_own_cost)
}

// ## For claims

spec fn rate_in_millionths(db: State, currency: Currency, month: YearMonth, now: Moment) -> Int? {
  spot = try db.exchange_rates.row(currency.code)?.per_dollar
  premium = db.forwards.row(currency.code)?.premiums.saved.get(month)?.figure
  if premium is some(added) and open_month(now) <= month { return spot.units + added.units }
  if db.forwards.row(currency.code)?.fallback == :no_rate { none } else { spot.units }
}

spec fn saved_cost(db: State, route: Route, month: YearMonth, now: Moment) -> Quote? {
  freight = try db.freight.row(route.ends())
  if freight.months.saved.get(month) is some(own) and open_month(now) <= month { return own.figure }
  freight.cost
}
