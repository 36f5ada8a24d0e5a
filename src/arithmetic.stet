// Writes out a conversion step by step, so that a reader can check it on a calculator.
import ../share/money { Basis, Quote, plain }
import ../share/terms { Terms }
import ../share/ticket { Ticket }
import ./fraction { Fraction }
import ./rate_sheet { RateSheet }
import ./restating { restate }

// `outcome` is the running figure, which isn't rounded.
pub data Step { title: Text, operation: Text = "", outcome: Text }
pub data Part { title: Text, steps: List<Step> }

pub fn explain(sheet: RateSheet, ticket: Ticket, terms: Terms) -> List<Part> {
  (restated, wanted) =
    (restate(sheet, ticket.side, ticket.price, ticket.place, terms), terms.basis())
  price = Part {
    title: "Price at {ticket.place}",
    steps: conversion(sheet, "As posted", ticket.price, wanted),
  }

  haul = restated.haul else return [price]

  freight = Part {
    title: "Freight, {haul.route.label()}",
    steps: conversion(sheet, "The desk's cost", haul.cost, wanted),
  }

  (word, sign) = if haul.is_added { ("plus", "+") } else { ("less", "−") }
  total = Step {
    title: "Price {word} freight",
    operation: "{digits(sheet, ticket.price, wanted)} {sign} {digits(sheet, haul.cost, wanted)}",
    outcome: wanted.label(restated.value.exact_text()),
  }

  [price, freight, Part { title: "Price at {terms.place}", steps: [total] }]
}

// Changes the unit first, and then the currency by way of the dollar.
fn conversion(sheet: RateSheet, first_title: Str, quote: Quote, wanted: Basis) -> List<Step> {
  var steps: List<Step> = [Step { title: first_title, outcome: quote.label() }]
  if quote.unit != wanted.unit {
    steps.push(Step {
      title: "From {quote.unit} to {wanted.unit}",
      operation: "÷ {plain(sheet.kilograms(quote.unit))} kg × {plain(sheet.kilograms(wanted.unit))} kg",
      outcome: outcome_in(sheet, quote, Basis { ..wanted, currency: quote.currency }),
    })
  }

  if quote.currency == wanted.currency { return steps }
  if quote.currency != :usd {
    steps.push(Step {
      title: "From {quote.currency.code} to USD",
      operation: "÷ {plain(sheet.per_dollar(quote.currency))}",
      outcome: outcome_in(sheet, quote, Basis { ..wanted, currency: :usd }),
    })
  }

  if wanted.currency != :usd {
    steps.push(Step {
      title: "From USD to {wanted.currency.code}",
      operation: "× {plain(sheet.per_dollar(wanted.currency))}",
      outcome: outcome_in(sheet, quote, wanted),
    })
  }

  steps
}

fn outcome_in(sheet: RateSheet, quote: Quote, basis: Basis) -> Text {
  basis.label(digits(sheet, quote, basis))
}

fn digits(sheet: RateSheet, quote: Quote, basis: Basis) -> Text {
  sheet.convert(Fraction(quote.amount), quote.basis(), basis).exact_text()
}
