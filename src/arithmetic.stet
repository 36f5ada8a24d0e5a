// Writes out a conversion step by step, so that a reader can check it on a calculator.
import ../share/money { Basis, Currency, Quote, amount_text, plain, signed }
import ../share/terms { Terms }
import ../share/ticket { Ticket, month_label }
import ./fraction { Fraction }
import ./matching
import ./month_factors { MonthFactors }
import ./restating { restate }

// `outcome` is the running figure, which isn't rounded. `source` says how a month's rate was made.
pub data Step { title: Text, operation: Text = "", source: Text = "", outcome: Text }
pub data Part { title: Text, steps: List<Step> }

// `delivery` brings an offer to a bid's terms, and `margin` takes it from the bid.
pub data Comparison { delivery: List<Part>, margin: List<Step> }

pub fn explain(factors: MonthFactors, ticket: Ticket, terms: Terms) -> List<Part> {
  (restated, wanted) =
    (restate(factors, ticket.side, ticket.price, ticket.place, terms), terms.basis())
  price = Part {
    title: "Price at {ticket.place}",
    steps: from_quote(factors, "As posted", ticket.price, wanted),
  }

  haul = restated.haul else return [price]

  cost_title = if factors.routes_with_own_cost.has(haul.route) {
    "The desk's cost for {month_label(factors.month)}"
  } else {
    "The desk's cost"
  }

  freight = Part {
    title: "Freight, {haul.route.label()}",
    steps: from_quote(factors, cost_title, haul.cost, wanted),
  }

  (word, sign) = if haul.is_added { ("plus", "+") } else { ("less", "−") }
  total = Step {
    title: "Price {word} freight",
    operation: "{digits(factors, ticket.price, wanted)} {sign} {digits(factors, haul.cost, wanted)}",
    outcome: wanted.label(restated.value.exact_text()),
  }

  [price, freight, Part { title: "Price at {terms.place}", steps: [total] }]
}

pub fn compare(factors: MonthFactors, bid: Ticket, offer: Ticket, wanted: Basis) -> Comparison {
  margin = matching.margin(factors, bid, offer)
  delivered = restate(factors, :offer, offer.price, offer.place, bid.terms())
  difference = Step {
    title: "Bid less offer",
    operation: "{amount_text(bid.price.amount)} − {delivered.value.exact_text()}",
    outcome: bid.price.basis().label(margin.exact_text()),
  }

  // If the reader's currency has no rate, the margin stays in the bid's terms.
  for_reader = conversion(factors, margin, bid.price.basis(), wanted) catch _ { [] }
  Comparison { delivery: explain(factors, offer, bid.terms()), margin: [difference] + for_reader }
}

fn from_quote(factors: MonthFactors, title: Str, quote: Quote, wanted: Basis) -> List<Step> {
  [Step { title, outcome: quote.label() }]
    + conversion(factors, Fraction(quote.amount), quote.basis(), wanted)
}

// Changes the unit first, and then the currency by way of the dollar.
fn conversion(factors: MonthFactors, value: Fraction, from: Basis, to: Basis) -> List<Step> {
  var steps = List<Step>()
  if from.unit != to.unit {
    steps.push(Step {
      title: "From {from.unit} to {to.unit}",
      operation: "÷ {plain(factors.kilograms(from.unit))} kg × {plain(factors.kilograms(to.unit))} kg",
      outcome: outcome(factors, value, from, Basis { ..to, currency: from.currency }),
    })
  }

  if from.currency == to.currency { return steps }
  if from.currency != :usd {
    steps.push(Step {
      title: "From {from.currency.code} to USD",
      operation: "÷ {plain(factors.per_dollar(from.currency))}",
      source: rate_source(factors, from.currency),
      outcome: outcome(factors, value, from, Basis { ..to, currency: :usd }),
    })
  }

  if to.currency != :usd {
    steps.push(Step {
      title: "From USD to {to.currency.code}",
      operation: "× {plain(factors.per_dollar(to.currency))}",
      source: rate_source(factors, to.currency),
      outcome: outcome(factors, value, from, to),
    })
  }

  steps
}

// It's empty if the month just uses spot.
fn rate_source(factors: MonthFactors, currency: Currency) -> Text {
  premium = factors.premiums.get(currency) else return ""
  sum = "spot {plain(factors.spots[currency])} {signed(premium)}"
  "The rate for {month_label(factors.month)} is {sum} = {plain(factors.per_dollar(currency))}"
}

fn outcome(factors: MonthFactors, value: Fraction, from: Basis, to: Basis) -> Text {
  to.label(factors.convert(value, from, to).exact_text())
}

fn digits(factors: MonthFactors, quote: Quote, basis: Basis) -> Text {
  factors.convert(Fraction(quote.amount), quote.basis(), basis).exact_text()
}
