// The desk that the scenes about each month's rates and freight start from.
import time
import server/scenarios { TestClient, wait }
import ../share/ticket { Ticket }
import ./posts
import ./reading
import ./testing/desks { open_desk }
import ./testing/samples { at_port, for_a_day, inland, inland_offer, june, may, port_bid }
import ./testing/users { trader }

pub data ForwardDesk { head: TestClient, ana: TestClient, bo: TestClient }

// It's 2 March 2027. For each of May and June, Ana offers R$ 105 a sack at Sorriso, and Bo bids
// US$ 420 a ton at Santos. She reads inland, and Bo and the head read at the port.
pub fn forward_desk() -> ForwardDesk {
  wait(24h)
  (head, ana, bo) = (open_desk(), trader("Ana", inland), trader("Bo", at_port))
  head.send(Server.reading.choose(at_port))
  for month in [may, june] {
    _ = ana.send(Server.posts.add(for_a_day(Ticket { ..inland_offer(105), month })))
    _ = bo.send(Server.posts.add(for_a_day(Ticket { ..port_bid(420), month })))
  }

  ForwardDesk { head, ana, bo }
}

pub fn wait_until(moment: Str) {
  wait((time.parse(moment) else panic("that's a time")) - Clock.now())
}
