// These tests follow the arithmetic as a reader would, from its text alone.
import ../share/money { Amount, Currency, TenThousandths }
import ../share/terms { Side }
import ./listings { Listing, figure_of }
import ./pairs { Pair }
import ./viewpoint { Viewpoint }
import ./testing/calculator { Ratio }
import ./testing/drawn_desk { DrawnDesk, DrawnPrice, DrawnTerms }
import ./testing/samples { at_port, inland_offer, port_bid, sample_factors }

// What's on the calculator, and what it's counted in.
data Running { value: Ratio, basis: Basis }

fn Running.new(quote: Quote) -> Running {
  Running { value: Ratio(quote.amount.text()), basis: quote.basis() }
}

// Takes "105.00" out of "R$ 105.00/sack", which has to be in this basis.
fn figure_in(label: Str, basis: Basis) -> Text {
  label.strip_prefix("{basis.currency.symbol} ")?.strip_suffix("/{basis.unit}")
    else panic("{label} isn't in {basis.currency.code} per {basis.unit}")
}

fn expect_outcome(step: Step, running: Running) {
  expect running.value.is_written_as(figure_in(step.outcome, running.basis))
}

// A step that uses the month's own rate has to add up to that rate from spot. No other step may.
fn expect_source(step: Step, factors: MonthFactors) {
  if not step.title.contains("BRL") or not factors.premiums.has(:brl) {
    expect step.source.is_empty()
    return
  }

  sum = step.source.strip_prefix("The rate for May 2027 is spot ") else panic("it names no month")
  [spot, sign, premium, "=", rate] = sum.words().list() else panic("{sum} isn't a sum")
  expect Ratio(spot).compare(Ratio(factors.spots[:brl].text())) == 0
  expect Ratio(spot).apply(sign, Ratio(premium)).is_written_as(rate)
  expect step.operation.ends_with(" {rate}")
}

// The first step has to show `start`, and each of the others has to follow from the one before.
fn follow(steps: [Step], factors: MonthFactors, start: Running) -> Running {
  expect_outcome(steps[0], start)
  var running = start
  for step in steps[1..] {
    ["From", source, "to", target] = step.title.words().list() else {
      panic("{step.title} isn't a conversion")
    }

    if Currency.all.first_where(currency => currency.code == target) is some(currency) {
      expect source == running.basis.currency.code
      running.basis.currency = currency
    } else {
      expect source == running.basis.unit
      running.basis.unit = target
    }

    for keys in step.operation.words().list().filter(word => word != "kg").chunks(2) {
      running.value = running.value.apply(keys[0], Ratio(keys[1]))
    }

    expect_outcome(step, running)
    expect_source(step, factors)
  }

  running
}

// The step has to add or subtract these two, and its own sign says which.
fn follow_sum(step: Step, left: Running, right: Running) -> Running {
  [first, sign, second] = step.operation.words().list() else {
    panic("{step.operation} isn't a sum")
  }

  expect left.basis == right.basis
  expect left.value.is_written_as(first) and right.value.is_written_as(second)
  expect step.title.contains(if sign == "+" { " plus " } else { " less " })
  total = Running { ..left, value: left.value.apply(sign, right.value) }
  expect_outcome(step, total)
  total
}

fn follow_parts(parts: [Part], factors: MonthFactors, ticket: Ticket, terms: Terms) -> Running {
  expect parts.size == if ticket.place == terms.place { 1 } else { 3 }
  expect parts[0].title == "Price at {ticket.place}"
  price = follow(parts[0].steps, factors, Running(ticket.price))
  expect price.basis == terms.basis()
  [_, hauling, adding] = parts else return price

  route = factors.freight.keys()
      .first_where(known => hauling.title == "Freight, {known.origin} → {known.destination}")
    else panic("the desk has no {hauling.title}")
  freight = follow(hauling.steps, factors, Running(factors.freight[route]))
  expect adding.title == "Price at {terms.place}" and adding.steps.size == 1
  follow_sum(adding.steps[0], price, freight)
}

fn decimals_for(factors: MonthFactors, unit: Str) -> Size {
  if factors.units[unit] < 50 { 4 } else { 2 }
}

fn reader_of(desk: DrawnDesk, terms: DrawnTerms) -> Viewpoint {
  Viewpoint { user_id: "ann", terms: terms.terms(), factors: desk.factors(), now: Clock.now() }
}

test "each step follows from the one before, and the last rounds to the board's figure" (
  desk: DrawnDesk,
  posted: DrawnPrice,
  side: Side,
  terms: DrawnTerms,
) {
  (reader, ticket) = (reader_of(desk, terms), posted.ticket(side))
  :converted(figure) = figure_of(reader, ticket) else {
    expect explain(reader.factors, ticket, reader.terms) fails _
    return
  }

  last = follow_parts(
    explain(reader.factors, ticket, reader.terms),
    reader.factors,
    ticket,
    reader.terms,
  )
  unit = reader.terms.unit
  expect last.value.rounds_to(
    figure_in("{figure}/{unit}", last.basis),
    decimals_for(reader.factors, unit),
  )
}

fn expect_margin(reader: Viewpoint, bid: Ticket, offer: Ticket) {
  [bid_row, offer_row] = [bid, offer].map(ticket => Listing {
    id: "",
    ticket,
    author: "",
    is_mine: false,
    figure: figure_of(reader, ticket),
  }) else {
    panic("there are two")
  }

  verdict = Pair(reader, bid_row, offer_row).verdict
  shown = compare(reader.factors, bid, offer, reader.terms.basis()) catch missing {
    expect not verdict.is_met and verdict.text == missing.label()
    return
  }

  delivered = follow_parts(shown.delivery, reader.factors, offer, bid.terms())
  margin =
    follow(shown.margin, reader.factors, follow_sum(shown.margin[0], Running(bid.price), delivered))
  currencies = [bid.price.currency, reader.terms.currency]
  has_rates = currencies[0] == currencies[1]
    or currencies.all(it => it is :usd or reader.factors.exchange_rates.has(it))
  expect margin.basis == if has_rates { reader.terms.basis() } else { bid.price.basis() }
  expect verdict.is_met == not margin.value.top.negative
  expect says(verdict.text, margin, decimals_for(reader.factors, margin.basis.unit))
}

fn says(verdict: Str, margin: Running, decimals: Size) -> Bool {
  if margin.value.top.is_zero() { return verdict == "Meets exactly" }
  written = verdict.strip_prefix(if margin.value.top.negative { "Short by " } else { "Meets by " })
    else return false
  (size, least) = (margin.value.abs(), if decimals == 2 { "0.01" } else { "0.0001" })
  if size.compare(Ratio(least)) < 0 {
    return written.strip_prefix("less than ") is some(label)
      and figure_in(label, margin.basis) == least
  }

  size.rounds_to(figure_in(written, margin.basis), decimals)
}

test "a pair's arithmetic ends in the margin on its flag" (
  desk: DrawnDesk,
  bid: DrawnPrice,
  offer: DrawnPrice,
  terms: DrawnTerms,
) {
  expect_margin(reader_of(desk, terms), bid.ticket(:bid), offer.ticket(:offer))
}

// Drawn prices are seldom this close. The offer comes to US$ 430 at the port.
test "a margin is right at each ten-thousandth around a tie, and each side of a 50 kg unit" {
  var factors = sample_factors()
  factors.units["bag"] = each(49.9999999, 50, 1000)
  reader = Viewpoint {
    user_id: "ann",
    terms: Terms { ..at_port, unit: "bag" },
    factors,
    now: Clock.now(),
  }

  for units in 4_297_000..=4_303_000 {
    amount = Amount.of(TenThousandths.units(units)) else panic("that's a price")
    expect_margin(reader, port_bid(amount), inland_offer(105))
  }
}
