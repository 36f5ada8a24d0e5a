// Writes out a conversion step by step, so that a reader can check it on a calculator.
import ../share/money { Basis, Currency, Quote, amount_text, plain, signed }
import ../share/terms { Terms }
import ../share/ticket { Ticket, month_label }
import ./fraction { Fraction }
import ./matching
import ./rate_sheet { RateSheet }
import ./restating { restate }

// `outcome` is the running figure, which isn't rounded. `source` says how a month's rate was made.
pub data Step { title: Text, operation: Text = "", source: Text = "", outcome: Text }
pub data Part { title: Text, steps: List<Step> }

// `delivery` brings an offer to a bid's terms, and `margin` takes it from the bid.
pub data Comparison { delivery: List<Part>, margin: List<Step> }

pub fn explain(sheet: RateSheet, ticket: Ticket, terms: Terms) -> List<Part> {
  (restated, wanted) =
    (restate(sheet, ticket.side, ticket.price, ticket.place, terms), terms.basis())
  price = Part {
    title: "Price at {ticket.place}",
    steps: from_quote(sheet, "As posted", ticket.price, wanted),
  }

  haul = restated.haul else return [price]

  cost_title = if sheet.routes_with_own_cost.has(haul.route) {
    "The desk's cost for {month_label(sheet.month)}"
  } else {
    "The desk's cost"
  }

  freight = Part {
    title: "Freight, {haul.route.label()}",
    steps: from_quote(sheet, cost_title, haul.cost, wanted),
  }

  (word, sign) = if haul.is_added { ("plus", "+") } else { ("less", "−") }
  total = Step {
    title: "Price {word} freight",
    operation: "{digits(sheet, ticket.price, wanted)} {sign} {digits(sheet, haul.cost, wanted)}",
    outcome: wanted.label(restated.value.exact_text()),
  }

  [price, freight, Part { title: "Price at {terms.place}", steps: [total] }]
}

pub fn compare(sheet: RateSheet, bid: Ticket, offer: Ticket, wanted: Basis) -> Comparison {
  margin = matching.margin(sheet, bid, offer)
  delivered = restate(sheet, :offer, offer.price, offer.place, bid.terms())
  difference = Step {
    title: "Bid less offer",
    operation: "{amount_text(bid.price.amount)} − {delivered.value.exact_text()}",
    outcome: bid.price.basis().label(margin.exact_text()),
  }

  // If the reader's currency has no rate, the margin stays in the bid's terms.
  for_reader = conversion(sheet, margin, bid.price.basis(), wanted) catch _ { [] }
  Comparison { delivery: explain(sheet, offer, bid.terms()), margin: [difference] + for_reader }
}

fn from_quote(sheet: RateSheet, title: Str, quote: Quote, wanted: Basis) -> List<Step> {
  [Step { title, outcome: quote.label() }]
    + conversion(sheet, Fraction(quote.amount), quote.basis(), wanted)
}

// Changes the unit first, and then the currency by way of the dollar.
fn conversion(sheet: RateSheet, value: Fraction, from: Basis, to: Basis) -> List<Step> {
  var steps = List<Step>()
  if from.unit != to.unit {
    steps.push(Step {
      title: "From {from.unit} to {to.unit}",
      operation: "÷ {plain(sheet.kilograms(from.unit))} kg × {plain(sheet.kilograms(to.unit))} kg",
      outcome: outcome(sheet, value, from, Basis { ..to, currency: from.currency }),
    })
  }

  if from.currency == to.currency { return steps }
  if from.currency != :usd {
    steps.push(Step {
      title: "From {from.currency.code} to USD",
      operation: "÷ {plain(sheet.per_dollar(from.currency))}",
      source: rate_source(sheet, from.currency),
      outcome: outcome(sheet, value, from, Basis { ..to, currency: :usd }),
    })
  }

  if to.currency != :usd {
    steps.push(Step {
      title: "From USD to {to.currency.code}",
      operation: "× {plain(sheet.per_dollar(to.currency))}",
      source: rate_source(sheet, to.currency),
      outcome: outcome(sheet, value, from, to),
    })
  }

  steps
}

// It's empty if the month just uses spot.
fn rate_source(sheet: RateSheet, currency: Currency) -> Text {
  premium = sheet.premiums.get(currency) else return ""
  sum = "spot {plain(sheet.spots[currency])} {signed(premium)}"
  "The rate for {month_label(sheet.month)} is {sum} = {plain(sheet.per_dollar(currency))}"
}

fn outcome(sheet: RateSheet, value: Fraction, from: Basis, to: Basis) -> Text {
  to.label(sheet.convert(value, from, to).exact_text())
}

fn digits(sheet: RateSheet, quote: Quote, basis: Basis) -> Text {
  sheet.convert(Fraction(quote.amount), quote.basis(), basis).exact_text()
}
