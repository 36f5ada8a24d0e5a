import test_tabs { css }
import server/scenarios { becomes_true }
import ../share/terms { Route }
import ./freight
import ./main { play }
import ./people
import ./posts
import ./testing/desks { open_desk }
import ./testing/page { all_gaps }
import ./testing/samples { at_port, inland_offer, port_bid, reais_a_ton }
import ./testing/users { invited_with_id, trader }

with scenarios

test "a head is told what's missing, until it's added or nobody needs it" with test_tabs {
  play(() => {
    (head, bo, (cy, cy_id)) = (open_desk(), trader("bo", at_port), invited_with_id("cy"))
    cy.send(Server.reading.choose(Terms { ..at_port, currency: :cny }))
    head.send(Server.reading.choose(at_port))
    for said in [port_bid(430), inland_offer(105)] {
      _ = bo.send(Server.posts.add(Ticket { ..said, place: "Rio Verde" }))
    }

    _ = bo.send(Server.posts.add(port_bid(430)))

    tab = head.open_tab("/rates")
    expect all_gaps(tab) == [
      "No CNY exchange rate, for 3 posts",
      "No freight between Rio Verde and Santos, for 2 posts",
    ]
    expect bo.send(Server.gaps.list()) fails e and e.kind is :forbidden

    head.send(
      Server.freight.add(Route { origin: "Rio Verde", destination: "Santos" }, reais_a_ton(290))
    )
    head.send(Server.people.set_disabled(cy_id, true))
    expect becomes_true(5s, () => tab.count(css(".gaps")) == 0)
  })
}
