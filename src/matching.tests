import time { YearMonth }
import ./testing/samples { from_port, inland_offer, port_bid, reais_a_sack, sample_factors }

fn posted(ticket: Ticket) -> Post { Post { ticket, posted_at: Clock.now() } }

fn is_flagged(factors: MonthFactors, bid: Ticket, offer: Ticket) -> Bool {
  meets(factors, posted(bid), posted(offer), Clock.now())
}

test "a bid has to cover the offer and its freight, and a tie is enough" {
  expect is_flagged(sample_factors(), port_bid(430), inland_offer(105))
  expect not is_flagged(sample_factors(), port_bid(429.9999), inland_offer(105))
}

// The offer comes to US$ 433.333… at the port, so the board shows both as 433.33.
test "two prices that only look the same don't meet" {
  expect not is_flagged(sample_factors(), port_bid(433.3333), inland_offer(106))
  expect is_flagged(sample_factors(), port_bid(433.3334), inland_offer(106))
}

test "beans at the port don't meet an inland bid until the haul back is priced" {
  var factors = sample_factors()
  (bid, offer) =
    (Ticket { ..inland_offer(139), side: :bid }, Ticket { ..port_bid(430), side: :offer })
  expect not is_flagged(factors, bid, offer)
  factors.freight[from_port] = reais_a_sack(10)
  expect is_flagged(factors, bid, offer)
  factors.freight[from_port] = reais_a_sack(10.01)
  expect not is_flagged(factors, bid, offer)
}

test "a pair that lacks a rate isn't flagged, but one that needs none is" {
  var factors = sample_factors()
  factors.exchange_rates.clear()
  expect not is_flagged(factors, port_bid(9999), inland_offer(1))
  expect is_flagged(factors, Ticket { ..port_bid(1), price: reais_a_sack(129) }, inland_offer(105))
}

test "every live pair in a month is found, until the instant that it expires" {
  posts = [
    posted(inland_offer(105)),
    posted(port_bid(430)),
    posted(port_bid(450)),
    posted(inland_offer(110)),
    posted(Ticket { ..port_bid(500), month: YearMonth { year: 2028, month: 5 } }),
    Post { ..posted(inland_offer(90)), is_withdrawn: true },
  ]

  end = posts[0].ticket.expires_at
  expect meeting_pairs(sample_factors(), posts, end - 1ms) == [(1, 0), (2, 0), (2, 3)]
  expect meeting_pairs(sample_factors(), posts, end).is_empty()
  expect meeting_pairs(sample_factors(), [], end).is_empty()
}
