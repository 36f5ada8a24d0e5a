import test_tabs { BrowserTab, css }
import server/scenarios { becomes_true }
import ../share/money { Amount }
import ../share/terms { Route }
import ../share/ticket { Ticket }
import ./freight
import ./gaps
import ./main { play }
import ./people
import ./posts
import ./reading
import ./testing/desks { Desk, desk_with_offer }
import ./testing/page { pair_gaps }
import ./testing/samples { at_port, inland, inland_offer, port_bid, reais_a_ton, to_port }

with scenarios

const to_rio_verde = Route { ..to_port, destination: "Rio Verde" }
const no_haul = "No freight for Sorriso → Rio Verde"

// Everyone reads at the port, and the haul there from Rio Verde is R$ 250 a ton.
fn desk_with_rio_verde() -> Desk {
  desk = desk_with_offer(ana_reads: at_port)
  desk.head.send(Server.freight.add(Route { ..to_port, origin: "Rio Verde" }, reais_a_ton(250)))
  desk
}

fn rio_verde_bid(amount: Amount) -> Ticket {
  Ticket { ..inland_offer(amount), side: :bid, place: "Rio Verde" }
}

fn marks(tab: BrowserTab) -> List<Text> { tab.texts(css(".not-compared")) }
fn marked_posts(tab: BrowserTab) -> List<Text> { tab.texts(css("tr:has(.not-compared) .posted")) }

test "a bid that stands over an offer says why it isn't flagged, until the route is priced"
    with test_tabs {
  play(() => {
    desk = desk_with_rio_verde()
    _ = desk.bo.send(Server.posts.add(rio_verde_bid(126)))
    (tab, heads) = (desk.ana.open_tab("/"), desk.head.open_tab("/rates"))
    expect tab.texts(css(".price")) == ["US$ 470.00", "US$ 430.00"]
    expect marks(tab) == List<Text>.filled(2, "Not compared: {no_haul}")
    expect tab.count(css(".flag, .pair")) == 0 and tab.title() == "Board · Soybean Desk"
    expect heads.is_visible("Some bids and offers can't be compared")
    expect pair_gaps(heads) == ["{no_haul}, for 1 pair"]

    desk.head.send(Server.freight.add(to_rio_verde, reais_a_ton(300)))
    expect becomes_true(3s, () => marks(tab).is_empty() and heads.count(css(".gaps")) == 0)
    expect tab.is_visible("Meets by US$ 10.00/ton")
  })
}

test "a tie is suspect, but two prices that only look the same aren't" with test_tabs {
  play(() => {
    desk = desk_with_rio_verde()
    for said in [rio_verde_bid(114), rio_verde_bid(113.9999)] {
      _ = desk.bo.send(Server.posts.add(said))
    }

    tab = desk.bo.open_tab("/")
    expect tab.texts(css(".price")) == List<Text>.filled(3, "US$ 430.00")
    expect marked_posts(tab) == ["R$ 114.00/sack", "R$ 105.00/sack"]
    expect pair_gaps(desk.head.open_tab("/rates")) == ["{no_haul}, for 1 pair"]
  })
}

test "a head hears of a pair that's suspect for a colleague, until they're disabled"
    with test_tabs {
  play(() => {
    desk = desk_with_rio_verde()
    _ = desk.bo.send(Server.posts.add(rio_verde_bid(126)))
    for client in [desk.head, desk.ana] {
      client.send(Server.reading.choose(inland))
      tab = client.open_tab("/")
      expect tab.texts(css(".price")) == ["Unconverted", "R$ 105.00"] and marks(tab).is_empty()
    }

    heads = desk.head.open_tab("/rates")
    expect marks(desk.bo.open_tab("/")).size == 2
    expect desk.bo.send(Server.gaps.uncompared()) fails e and e.kind is :forbidden
    expect pair_gaps(heads) == ["{no_haul}, for 1 pair"]
    desk.head.send(Server.people.set_disabled(desk.bo_id, true))
    expect becomes_true(3s, () => heads.count(css(".uncompared")) == 0)
  })
}

test "a haul back from the port is marked, but the head isn't asked to price it" with test_tabs {
  play(() => {
    desk = desk_with_rio_verde()
    desk.ana.send(Server.posts.withdraw(desk.offer_id))
    _ = desk.ana.send(Server.posts.add(Ticket { ..inland_offer(106), side: :bid }))
    _ = desk.bo.send(Server.posts.add(Ticket { ..port_bid(430), side: :offer }))
    tab = desk.bo.open_tab("/")
    expect tab.texts(css(".price")) == ["US$ 433.33", "US$ 430.00"]
    expect marks(tab) == List<Text>.filled(2, "Not compared: No freight for Santos → Sorriso")
    expect desk.head.open_tab("/rates").count(css(".gaps")) == 0
  })
}

test "a row can have a flag and a mark, whose reason is for the post that's listed first"
    with test_tabs {
  play(() => {
    desk = desk_with_rio_verde()
    for said in [
      rio_verde_bid(126),
      Ticket { ..rio_verde_bid(100), side: :offer },
      Ticket { ..port_bid(420), side: :offer },
    ] {
      _ = desk.bo.send(Server.posts.add(said))
    }

    tab = desk.ana.open_tab("/")
    expect marked_posts(tab) == ["R$ 126.00/sack", "US$ 420.00/ton", "R$ 105.00/sack"]
    expect marks(tab) == [
      "Not compared: No freight for Santos → Rio Verde",
      "Not compared: No freight for Santos → Rio Verde",
      "Not compared: {no_haul}",
    ]
    expect tab.texts(css("tr:has(.flag) .posted")) == ["R$ 126.00/sack", "R$ 100.00/sack"]
    expect tab.texts(css(".flag")) == ["1", "Meets 1", "Meets 1"]
  })
}
