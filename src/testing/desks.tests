// The desks that scenes start from, just after 09:00 UTC on 1 March 2027. February is still open
// then, for three more hours.
import server/scenarios { TestClient }
import ../../share/money { Quote }
import ../../share/terms { Route, Terms }
import ../../share/ticket { Note, Ticket, Tons }
import ../catalog
import ../freight
import ../posts
import ../reading
import ./samples {
  at_port, dollars_a_ton, for_a_day, inland, inland_offer, june, may, port_bid, reais_a_sack,
  reais_a_ton, to_port,
}
import ./saves { set_rate }
import ./users { invited_with_id, signed_in, trader }

// The figures are round, so answers can be checked by hand. A dollar is R$ 5, and the haul to the
// port is R$ 400 a ton, which is R$ 24 a sack or US$ 80 a ton. Nothing leads to or from Rio Verde.
// Returns the desk head.
pub fn open_desk() -> TestClient {
  head = signed_in("admin")
  head.send(Server.catalog.add_usual_units())
  for place in ["Sorriso", "Santos", "Rio Verde"] { head.send(Server.catalog.add_place(place)) }
  set_rate(head, :brl, 5)
  head.send(Server.freight.add(to_port, reais_a_ton(400)))
  head
}

pub data Desk {
  head: TestClient,
  ana: TestClient,
  bo: TestClient,
  ana_id: Text,
  bo_id: Text,
  offer_id: Text,
}

// An open desk on which Ana offers R$ 105 a sack at Sorriso for May, for a day. Bo and the head
// read at the port, where that's US$ 430.00.
pub fn desk_with_offer(ana_reads: Terms = inland, tons: Tons? = none, note: Note = "") -> Desk {
  (head, (ana, ana_id), (bo, bo_id)) = (open_desk(), invited_with_id("Ana"), invited_with_id("Bo"))
  ana.send(Server.reading.choose(ana_reads))
  for client in [head, bo] { client.send(Server.reading.choose(at_port)) }
  offer_id = ana.send(Server.posts.add(for_a_day(Ticket { ..inland_offer(105), tons, note })))
  Desk { head, ana, bo, ana_id, bo_id, offer_id }
}

// Ana makes the same offer for June, and Bo bids US$ 420 a ton at Santos for each of the two
// months.
pub fn desk_with_two_months() -> Desk {
  desk = desk_with_offer()
  _ = desk.ana.send(Server.posts.add(for_a_day(Ticket { ..inland_offer(105), month: june })))
  for month in [may, june] {
    _ = desk.bo.send(Server.posts.add(for_a_day(Ticket { ..port_bid(420), month })))
  }

  desk
}

// A morning's trading, with figures that aren't round. Returns the head and two of the traders.
pub fn busy_desk() -> (TestClient, TestClient, TestClient) {
  head = signed_in("admin")
  head.send(Server.catalog.add_usual_units())
  for place in ["Sorriso", "Santos", "Rio Verde", "Rondonópolis", "Paranaguá"] {
    head.send(Server.catalog.add_place(place))
  }

  set_rate(head, :brl, 5.4321)
  set_rate(head, :eur, 0.9217)
  head.send(Server.freight.add(to_port, reais_a_ton(478.5)))
  head.send(Server.freight.add(Route { ..to_port, destination: "Paranaguá" }, reais_a_ton(462)))
  head.send(Server.freight.add(Route { ..to_port, destination: "Rondonópolis" }, reais_a_sack(9.8)))
  head.send(Server.freight.add(Route { ..to_port, origin: "Rondonópolis" }, dollars_a_ton(61)))
  head.send(Server.reading.choose(at_port))

  (ana, bruno, lu) = (trader("Ana", inland), trader("Bruno", at_port), trader("Luciana", at_port))
  for ticket in [
    Ticket { ..inland_offer(110.5), tons: 1800, note: "Fazenda Aurora, paid in 30 days" },
    Ticket { ..inland_offer(113), tons: 3000 },
    Ticket { ..inland_offer(115.25), month: june, tons: 1200 },
    Ticket { ..inland_offer(109), side: :bid },
  ] {
    _ = ana.send(Server.posts.add(ticket))
  }

  for ticket in [
    Ticket { ..port_bid(429.5), tons: 5000 },
    Ticket { ..port_bid(421), place: "Paranaguá", tons: 10_000 },
    Ticket {
      ..port_bid(1),
      month: june,
      price: Quote { amount: 11.8525, currency: :usd, unit: "bushel" },
    },
    Ticket {
      ..port_bid(1),
      month: june,
      price: Quote { amount: 3150, currency: :cny, unit: "ton" },
    },
  ] {
    _ = bruno.send(Server.posts.add(ticket))
  }

  _ = lu.send(Server.posts.add(Ticket { ..inland_offer(119.9), place: "Rondonópolis", tons: 900 }))
  _ = lu.send(Server.posts.add(Ticket { ..inland_offer(124), month: june, place: "Rio Verde" }))
  (head, ana, bruno)
}
