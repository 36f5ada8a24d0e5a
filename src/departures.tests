import test_tabs { BrowserTab, css }
import server/scenarios { becomes_true }
import ./main { play }
import ./people
import ./posts
import ./sample_desk { port_bid, port_desk }

with scenarios, test_tabs

const badge = "Left the desk"

test "a disabled trader's offer stays flagged, and says that she has left until she's enabled" {
  play(() => {
    desk = port_desk()
    _ = desk.bo.send(Server.posts.add(port_bid(435)))
    desk.head.send(Server.people.set_disabled(desk.ana_id, true))
    parties: List<Text> = [
      "Bid US$ 435.00/ton at Santos · Bo",
      "Offer R$ 105.00/sack at Sorriso · Ana {badge}",
    ]

    tab = desk.bo.open_tab("/")
    expect tab.is_visible("Meets by US$ 5.00/ton") and tab.texts(css(".party")) == parties
    expect tab.texts(css(".trader")) == ["You", "Ana {badge}"]
    tab.click(css(".offer .row-link"))
    expect tab.texts(css(".facts dd")).has("Mar 1, 2027, 9:00 AM, by Ana {badge}")
    tab.click(css("dialog a.pair"))
    expect tab.texts(css("dialog .party")) == parties
    tab.click("Close")
    preview_bid(tab)
    expect tab.texts(css(".preview .party")) == [parties[1]]

    expect desk.head.send(Server.posts.withdraw(desk.offer_id)) fails e and e.kind is :forbidden
    desk.head.send(Server.people.set_disabled(desk.ana_id, false))
    expect becomes_true(3s, () => not tab.screen().contains(badge))
    expect tab.texts(css(".pair strong")) == List<Text>.filled(2, "Meets by US$ 5.00/ton")
  })
}

fn preview_bid(tab: BrowserTab) {
  tab.click("Post a bid")
  tab.type("Price", "435")
  tab.type("Month", "May 2027")
}
