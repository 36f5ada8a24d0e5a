// A small desk for the scenes to share. Its figures are round, so answers can be checked by hand.
import time { YearMonth }
import server/scenarios { TestClient }
import ../share/money { Amount, Quote }
import ../share/terms { Route, Terms }
import ../share/ticket { Ticket }
import ./account { joined, signed_in }
import ./catalog
import ./freight
import ./rates { set_rate }
import ./reading

pub const to_port = Route { origin: "Sorriso", destination: "Santos" }

pub fn reais_a_sack(amount: Amount) -> Quote { Quote { amount, currency: :brl, unit: "sack" } }
pub fn reais_a_ton(amount: Amount) -> Quote { Quote { amount, currency: :brl, unit: "ton" } }
pub fn dollars_a_ton(amount: Amount) -> Quote { Quote { amount, currency: :usd, unit: "ton" } }

// A dollar is R$ 5, and the haul to the port is R$ 400 a ton, which is R$ 24 a sack or US$ 80 a
// ton. Nothing leads to or from Rio Verde. Returns the desk head.
pub fn open_desk() -> TestClient {
  head = signed_in("admin")
  head.send(Server.catalog.add_usual_units())
  for place in ["Sorriso", "Santos", "Rio Verde"] { head.send(Server.catalog.add_place(place)) }
  set_rate(head, :brl, 5)
  head.send(Server.freight.add(to_port, reais_a_ton(400)))
  head
}

pub const may = YearMonth { year: 2027, month: 5 }

// A May bid in dollars per ton at Santos, good for an hour.
pub fn port_bid(amount: Amount) -> Ticket {
  Ticket {
    side: :bid,
    month: may,
    place: "Santos",
    price: dollars_a_ton(amount),
    expires_at: Clock.now() + 1h,
  }
}

// A May offer in reais per sack at Sorriso, good for an hour.
pub fn inland_offer(amount: Amount) -> Ticket {
  Ticket { ..port_bid(amount), side: :offer, place: "Sorriso", price: reais_a_sack(amount) }
}

pub fn trader(name: Str, terms: Terms) -> TestClient {
  client = joined(name)
  client.send(Server.reading.choose(terms))
  client
}
