import ../share/money { TenThousandths }
import ./listings { figure_of }
import ./matching { margin }
import ./viewpoint { Viewpoint }
import ./testing/calculator { Ratio }
import ./testing/drawn_desk { DrawnDesk, DrawnPrice, DrawnTerms }
import ./testing/samples {
  at_port, from_port, inland, inland_offer, port_bid, reais_a_sack, sample_factors,
}

fn price_for(posted: Ticket, terms: Terms) -> Amount? {
  counter_to(sample_factors(), posted, terms)?.ticket.price.amount
}

fn at_santos(side: Side, amount: Amount) -> Ticket { Ticket { ..port_bid(amount), side } }

test "a counter is the other side in the reader's terms, with the volume and without the note" {
  offer = Ticket { ..inland_offer(105), tons: 1800, note: "Farm lot 7" }
  expect counter_to(sample_factors(), offer, at_port)
    == Counter { ticket: Ticket { ..port_bid(430), tons: 1800 } }
  expect counter_to(sample_factors(), port_bid(420), inland)
    == Counter { ticket: inland_offer(102) }
}

test "its price is the one that's shown, unless that wouldn't meet" {
  expect price_for(inland_offer(110), at_port) == 446.67    // for 446.666…
  expect price_for(inland_offer(106), at_port) == 433.3334  // for 433.333…
  expect price_for(port_bid(420.01), inland) == 102         // for 102.003
  expect price_for(port_bid(420.0201), inland) == 102.006   // for 102.00603
}

test "a bushel's price has four decimals, and may be one step past the one that's shown" {
  by_bushel = Terms { ..at_port, unit: "bushel" }
  expect price_for(at_santos(:offer, 430), by_bushel) == 11.7027  // for 11.702683…
  expect price_for(at_santos(:bid, 430), by_bushel) == 11.7026
}

test "there's no counter at a price that reads as zero or less, or that can't be posted" {
  side = each(Side.all)
  for amount in [Amount(70), 80, 80.01] {
    expect price_for(at_santos(side, amount), inland) is none
  }

  expect price_for(at_santos(side, 80.1), inland) == 0.03

  in_reais = Terms { ..at_port, currency: :brl }
  expect price_for(at_santos(side, 200_000_000), in_reais) == 1_000_000_000
  expect price_for(at_santos(side, 200_000_000.001), in_reais) is none
  expect price_for(at_santos(side, 430), Terms { ..inland, place: "Rio Verde" }) is none
}

test "a counter says so if the haul from the offer to the bid has no cost" {
  var factors = sample_factors()
  (port_offer, inland_bid) = (at_santos(:offer, 430), Ticket { ..inland_offer(105), side: :bid })
  not_compared: Text = "No freight for Santos → Sorriso"
  expect counter_to(factors, port_offer, inland) == Counter { ticket: inland_bid, not_compared }
  expect counter_to(factors, inland_bid, at_port) == Counter { ticket: port_offer, not_compared }

  factors.freight[from_port] = reais_a_sack(10)
  expect counter_to(factors, port_offer, inland)
    == Counter { ticket: Ticket { ..inland_bid, price: reais_a_sack(139) } }
}

// This goes by the sheet's text and the margin, and not by how the price was chosen.
fn expect_nearest_that_meets(factors: MonthFactors, posted: Ticket, terms: Terms) {
  found = counter_to(factors, posted, terms)
  reader = Viewpoint { user_id: "ann", terms, factors, now: Clock.now() }
  :converted(figure) = figure_of(reader, posted) else {
    expect found is none
    return
  }

  shown = Ratio(figure.words().list()[1])
  (lowest, highest) = (shown.compare(Ratio("0.0001")), shown.compare(Ratio("1,000,000,000")))
  if lowest < 0 or highest > 0 { expect found is none }
  if lowest > 0 and highest < 0 { expect found is not none }
  some(counter) = found else return
  if counter.not_compared is not none { return }

  expect meets_at(factors, posted, counter.ticket, 0)
  past_shown = Ratio(counter.ticket.price.amount.text()).compare(shown)
  if past_shown != 0 {
    expect past_shown == if posted.side is :offer { 1 } else { -1 }
    expect not meets_at(factors, posted, counter.ticket, -past_shown)
  }
}

// Moves the ticket's price by so many ten-thousandths first.
fn meets_at(factors: MonthFactors, posted: Ticket, ticket: Ticket, steps: Int) -> Bool {
  var moved = ticket
  moved.price.amount += TenThousandths.units(steps)
  (bid, offer) = if moved.side is :bid { (moved, posted) } else { (posted, moved) }
  not margin(factors, bid, offer).is_negative()
}

test "a counter is at the price that's shown, or else at the nearest that meets" (
  desk: DrawnDesk,
  posted: DrawnPrice,
  side: Side,
  terms: DrawnTerms,
) {
  expect_nearest_that_meets(desk.factors(), posted.ticket(side), terms.terms())
}

// Drawn prices are seldom near a half cent, or near zero.
test "that holds at each ten-thousandth across a cent" {
  (side, unit, from) = (each(Side.all), each("sack", "bushel"), each(799_900, 4_200_000))
  for units in from..=from + 400 {
    amount = Amount.of(TenThousandths.units(units)) else panic("that's a price")
    var factors = sample_factors()
    if side is :offer and from > 1_000_000 { factors.freight[from_port] = reais_a_sack(10) }
    expect_nearest_that_meets(factors, at_santos(side, amount), Terms { ..inland, unit })
  }
}
