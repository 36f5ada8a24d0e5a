import ../share/money { Amount, Currency }
import ./testing/samples {
  at_port, dollars_a_ton, from_port, inland, reais_a_sack, reais_a_ton, sample_factors, to_port,
}

fn figure(factors: MonthFactors, side: Side, price: Quote, place: Str, terms: Terms) -> Text {
  restate(factors, side, price, place, terms).value.exact_text() catch missing { missing.label() }
}

test "a price gains the freight toward the port, and loses it inland" {
  (factors, side) = (sample_factors(), each(Side.bid, Side.offer))
  expect figure(factors, side, reais_a_sack(105), "Sorriso", at_port) == "430.00"
  expect figure(factors, side, dollars_a_ton(430), "Santos", inland) == "105.00"
  expect figure(factors, side, dollars_a_ton(70), "Santos", inland) == "−3.00"
}

test "a route that's priced both ways uses the haul that the reader would pay for" {
  var factors = sample_factors()
  factors.freight[from_port] = reais_a_sack(10)
  expect figure(factors, :bid, dollars_a_ton(430), "Santos", inland) == "105.00"
  expect figure(factors, :offer, dollars_a_ton(430), "Santos", inland) == "139.00"
}

test "two currencies cross through the dollar" {
  var factors = sample_factors()
  yuan = Quote { amount: 3010, currency: :cny, unit: "ton" }
  expect figure(factors, :bid, yuan, "Santos", inland) == "No CNY exchange rate"
  factors.exchange_rates[:cny] = 7
  expect figure(factors, :bid, yuan, "Santos", inland) == "105.00"
}

test "a rate is only needed if the price or its freight changes currency" {
  var factors = sample_factors()
  factors.exchange_rates.clear()
  expect figure(factors, :bid, reais_a_ton(2150), "Santos", inland) == "105.00"
  expect figure(factors, :bid, dollars_a_ton(350), "Sorriso", at_port) == "No BRL exchange rate"
}

test "freight isn't guessed through a third place" {
  var factors = sample_factors()
  factors.freight[Route { origin: "Rio Verde", destination: "Santos" }] = reais_a_ton(290)
  expect figure(factors, :offer, reais_a_sack(110), "Rio Verde", inland)
    == "No freight between Rio Verde and Sorriso"
}

// The parts are 333.333… and 80.004, which would come to 413.33 if each were rounded first.
test "the price and the freight are added before anything is rounded" {
  var factors = sample_factors()
  factors.freight[to_port] = reais_a_ton(400.02)
  restated = restate(factors, :offer, reais_a_sack(100), "Sorriso", at_port)
  expect restated.value.rounded_text(:hundredths) == "413.34"
}

test "a post reads as it was written to someone in its own terms" (
  amount: Amount,
  currency: Currency,
  side: Side,
) {
  (price, terms) = (
    Quote { amount, currency, unit: "bushel" },
    Terms { currency, unit: "bushel", place: "Santos" },
  )
  expect restate(sample_factors(), side, price, "Santos", terms).value
    .minus(Fraction(amount))
    .is_zero()
}
