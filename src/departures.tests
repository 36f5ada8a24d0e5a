import calls { Edit }
import test_tabs { BrowserTab, css }
import server/scenarios { becomes_true, wait }
import ./account
import ./main { play }
import ./people
import ./posts
import ./testing/desks { desk_with_offer }
import ./testing/samples { port_bid }

with scenarios, test_tabs

const badge = "Left the desk"

test "a disabled trader's offer stays flagged, and says that she has left until she's enabled" {
  play(() => {
    desk = desk_with_offer()
    _ = desk.bo.send(Server.posts.add(port_bid(435)))
    desk.head.send(Server.people.set_disabled(desk.ana_id, true))
    parties: List<Text> = [
      "Bid US$ 435.00/ton at Santos · Bo",
      "Offer R$ 105.00/sack at Sorriso · Ana {badge}",
    ]

    tab = desk.bo.open_tab("/")
    expect tab.is_visible("Meets by US$ 5.00/ton") and tab.texts(css(".party")) == parties
    expect tab.texts(css(".trader")) == ["You", "Ana {badge}"]
    tab.click(css(".offer .row-link"))
    expect tab.texts(css(".facts dd")).has("Mar 1, 2027, 9:00 AM, by Ana {badge}")
    tab.click(css("dialog a.pair"))
    expect tab.texts(css("dialog .party")) == parties
    tab.click("Close")
    preview_bid(tab)
    expect tab.texts(css(".preview .party")) == [parties[1]]

    expect desk.head.send(Server.posts.withdraw(desk.offer_id)) fails e and e.kind is :forbidden
    desk.head.send(Server.people.set_disabled(desk.ana_id, false))
    expect becomes_true(3s, () => not tab.screen().contains(badge))
    expect tab.texts(css(".pair strong")) == List<Text>.filled(2, "Meets by US$ 5.00/ton")
  })
}

fn preview_bid(tab: BrowserTab) {
  tab.click("Post a bid")
  tab.type("Price", "435")
  tab.type("Month", "May 2027")
}

// This reads all of the page's text, so it also covers a name that's shown in some new place.
test "wherever a name shows, it has the badge just while that person is disabled" (
  changes: [(Bool, Bool); 3],
) {
  set_time_limit(2m)
  play(() => {
    desk = desk_with_offer()
    _ = desk.bo.send(Server.account.rename(Edit.of("Bo", "Bruno")))
    bid_id = desk.bo.send(Server.posts.add(port_bid(435)))
    addresses: List<Text> = [
      "/",
      "/posts/{bid_id}",
      "/posts/{desk.offer_id}",
      "/pairs/{bid_id}/{desk.offer_id}",
    ]
    tabs = addresses.map(address => desk.head.open_tab(address))
    preview_bid(tabs[0])
    for (has_ana_left, has_bruno_left) in changes {
      desk.head.send(Server.people.set_disabled(desk.ana_id, has_ana_left))
      desk.head.send(Server.people.set_disabled(desk.bo_id, has_bruno_left))
      wait(4s)
      for tab in tabs {
        expect_badges(tab, "Ana", has_ana_left)
        expect_badges(tab, "Bruno", has_bruno_left)
        expect tab.texts(css(".price")) == ["US$ 435.00", "US$ 430.00"]
        expect tab.texts(css(".pair strong")) == List<Text>.filled(2, "Meets by US$ 5.00/ton")
      }
    }
  })
}

fn expect_badges(tab: BrowserTab, name: Str, has_left: Bool) {
  text = tab.texts(css("body")).join("")
  after_name = text.split_text(name).list()[1..]
  expect after_name.size >= 2
  for rest in after_name { expect rest.starts_with(" {badge}") == has_left }
}
