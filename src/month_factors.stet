// The factors that one delivery month's prices are converted by: its exchange rates, unit sizes and
// freight costs.
import time { YearMonth }
import ../share/money { Basis, Currency, Millionths, PerDollar, Quote }
import ../share/terms { Kilograms, Route }
import ../share/ticket { month_label }
import ./fraction { Fraction }

pub data MonthFactors {
  month: YearMonth,
  exchange_rates: Map<Currency, PerDollar> = Map(),
  units: Map<Text, Kilograms> = Map(),
  freight: Map<Route, Quote> = Map(),

  // These say where the figures above came from, and never convert anything.
  spots: Map<Currency, PerDollar> = Map(),
  premiums: Map<Currency, Millionths> = Map(),
  routes_with_own_cost: Set<Route> = Set(),
}

// A figure that a conversion needs, and the month doesn't have.
pub type Missing =
  | exchange_rate(Currency)
  // There's a spot, which the month may not use.
  | month_rate(currency: Currency, month: YearMonth)
  | unit_size(Text)
  | freight(Route)
  | either_freight(first: Text, second: Text)  // A route in either direction would do.

pub fn Missing.label(self) -> Text {
  match self {
    :exchange_rate(currency) => "No {currency.code} exchange rate"
    :month_rate(currency, month) => "No {currency.code} exchange rate for {month_label(month)}"
    :unit_size(unit) => "No size for a {unit}"
    :freight(route) => "No freight for {route.label()}"
    :either_freight(first, second) => "No freight between {first} and {second}"
  }
}

pub fn MonthFactors.per_dollar(self, currency: Currency) -> PerDollar {
  if currency is :usd { return 1 }
  @exchange_rates.get(currency) else {
    if @spots.has(currency) { fail Missing.month_rate(currency, @month) }
    fail Missing.exchange_rate(currency)
  }
}

pub fn MonthFactors.kilograms(self, unit: Str) -> Kilograms {
  @units.get(unit) else fail Missing.unit_size(unit)
}

pub fn MonthFactors.convert(self, value: Fraction, from: Basis, to: Basis) -> Fraction {
  // It's refused just when a figure is missing, so none is ever guessed.
  claim succeeds == @can_convert(from, to)
  claim if fails missing { @lacks(missing) and missing.is_needed(from, to) }

  // The result is worth exactly as many dollars per kilogram as the value was.
  claim if succeeds {
    result.top() * value.bottom() * @weight(from) == value.top() * result.bottom() * @weight(to)
  }

  in_new_unit = value.scaled(@kilograms(to.unit).units, @kilograms(from.unit).units)
  if from.currency == to.currency { return in_new_unit }
  in_new_unit.scaled(@per_dollar(to.currency).units, @per_dollar(from.currency).units)
}

// Fails as `convert` would, without doing its arithmetic.
pub fn MonthFactors.check_convertible(self, from: Basis, to: Basis) {
  _ = (@kilograms(to.unit), @kilograms(from.unit))
  if from.currency != to.currency { _ = (@per_dollar(to.currency), @per_dollar(from.currency)) }
}

// ## For claims

pub spec fn MonthFactors.can_convert(self, from: Basis, to: Basis) -> Bool {
  has_rates = @has_rate(from.currency) and @has_rate(to.currency)
  @units.has(from.unit) and @units.has(to.unit) and (from.currency == to.currency or has_rates)
}

pub spec fn MonthFactors.lacks(self, figure: Missing) -> Bool {
  match figure {
    :exchange_rate(currency) => not @has_rate(currency) and not @spots.has(currency)
    :month_rate(currency, month) =>
      not @has_rate(currency) and @spots.has(currency) and month == @month
    :unit_size(unit) => not @units.has(unit)
    :freight(route) => not @freight.has(route)
    :either_freight(first, second) => not @freight.has(Route { origin: first, destination: second })
      and not @freight.has(Route { origin: second, destination: first })
  }
}

// Whether this figure goes into a conversion.
pub spec fn Missing.is_needed(self, from: Basis, to: Basis) -> Bool {
  match self {
    :exchange_rate(currency) | :month_rate(currency, _) =>
      from.currency != to.currency and (currency == from.currency or currency == to.currency)
    :unit_size(unit) => unit == from.unit or unit == to.unit
    :freight(_) | :either_freight(_, _) => false
  }
}

spec fn MonthFactors.has_rate(self, currency: Currency) -> Bool {
  currency is :usd or @exchange_rates.has(currency)
}

// What one dollar per kilogram comes to in this basis, times 10^13. A currency with no rate is only
// ever compared with itself, so the 1 that stands for it cancels out.
pub spec fn MonthFactors.weight(self, basis: Basis) -> Int {
  claim result > 0

  rate = if basis.currency is :usd {
    1_000_000
  } else {
    @exchange_rates.get(basis.currency)?.units else 1
  }

  rate * (@units.get(basis.unit)?.units else 1)
}
