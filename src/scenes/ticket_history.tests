// Tickets, and the browser's Back and Forward.
import test_tabs { BrowserTab, css }
import extra/data_table { Query }
import server/scenarios { TestClient, wait }
import ../main { play }
import ../my_posts
import ../posts
import ../testing/desks { desk_with_offer }
import ../testing/page { bids, cards, preview_verdicts, values }
import ../testing/samples { for_a_day, port_bid }

with scenarios, test_tabs

const card = ".book a.pair"

fn has_ticket(tab: BrowserTab) -> Bool { tab.count(css(".ticket")) > 0 }

test "Back closes a ticket, and the button then gives a fresh one on top" {
  set_time_limit(2m)
  (party, button, price, post) = each(
    (".party.offer", "Bid at this price", "430.0000", "Post the bid"),
    (".party.bid", "Offer at this price", "440.0000", "Post the offer"),
  )
  play(() => {
    desk = desk_with_offer()
    _ = desk.head.send(Server.posts.add(for_a_day(port_bid(440))))
    tab = desk.bo.open_tab("/")
    tab.resize(390, 844)
    tab.click(css(card))
    tab.click(css("dialog {party}"))
    tab.click(button)
    tab.type("Price", "425")
    tab.back()
    expect tab.is_visible("Bid and offer for May 2027") and not has_ticket(tab)
    expect not tab.screen().contains("425")
    expect desk.bo.send(Server.my_posts.list(Query {})).total == 0

    wait(2m)
    tab.click(css("dialog {party}"))
    tab.click(button)
    expect tab.value("Price") == price and tab.value("Expires") == "2027-03-01T13:02"
    expect preview_verdicts(tab) == ["Meets exactly"]
    tab.click(post)
    expect desk.bo.send(Server.my_posts.list(Query {})).total == 1
  })
}

test "Back closes a ticket that's on its way to the server, which is then posted once" {
  play(() => {
    tab = desk_with_offer().bo.open_tab("/")
    tab.click(css(".offer .row-link"))
    tab.click("Bid at this price")
    tab.set_network(:late_request(3s))
    tab.click("Post the bid")
    tab.back()
    expect not has_ticket(tab)

    wait(30s)
    expect bids(tab) == ["US$ 430.00"] and cards(tab) == ["Meets exactly"] and not has_ticket(tab)
  })
}

// ## Every button that starts a ticket

table Opener    | screen: Str        | button: Str         | price: Str | expiry: Str {
  new_bid       | "Board"            | "Post a bid"        | ""         | "2027-03-01T13:02"
  new_offer     | "Board"            | "Post an offer"     | ""         | "2027-03-01T13:02"
  counter       | ".offer .row-link" | "Bid at this price" | "430.0000" | "2027-03-01T13:02"
  sheet_reprice | ".bid .row-link"   | "Reprice"           | "420.0000" | "2027-03-01T10:00"
  list_reprice  | "My posts"         | "Reprice"           | "420.0000" | "2027-03-01T10:00"
  again         | "My posts"         | "Post again"        | "410.0000" | "2027-03-01T13:02"
}

// Bo has a live bid and a withdrawn one. He has come to the board from Rates.
fn bos_board() -> (TestClient, BrowserTab) {
  bo = copy desk_with_offer().bo
  bo.send(Server.posts.withdraw(bo.send(Server.posts.add(port_bid(410)))))
  _ = bo.send(Server.posts.add(port_bid(420)))
  tab = bo.open_tab("/rates")
  tab.click("Board")
  (bo, tab)
}

fn press(tab: BrowserTab, opener: Opener) { tab.click(css("button", text: opener.button)) }

// Whatever is under another dialog can't be focused, and counts as disabled.
fn has_fresh_ticket_on_top(tab: BrowserTab, opener: Opener) -> Bool {
  tab.count(css(".ticket")) == 1
    and tab.is_focused("Price")
    and tab.is_enabled("Price")
    and values(tab, ["Price", "Expires", "Note (optional)"]) == [opener.price, opener.expiry, ""]
}

fn scribble(tab: BrowserTab) {
  tab.type("Price", "425")
  tab.type("Note (optional)", "scribble")
  tab.click("1 week")
}

test "Back and Forward close any ticket with no trace, and its button gives a fresh one" {
  set_time_limit(5m)
  (opener, is_back) = (each(Opener.all), each(true, false))
  play(() => {
    (bo, tab) = bos_board()
    if opener.screen.starts_with(".") { tab.click(css(opener.screen)) }
    if opener.screen == "My posts" { tab.click(opener.screen) }
    if not is_back {
      tab.visit("/account")
      tab.back()
    }

    press(tab, opener)
    scribble(tab)
    if is_back { tab.back() } else { tab.forward() }
    expect not has_ticket(tab) and not tab.screen().contains("scribble")
    if is_back { tab.forward() } else { tab.back() }
    expect not has_ticket(tab) and not tab.screen().contains("scribble")

    wait(2m)
    press(tab, opener)
    expect has_fresh_ticket_on_top(tab, opener)
    expect bo.send(Server.my_posts.list(Query {})).total == 2
  })
}

test "a sheet that's slow to come doesn't bury a ticket" {
  play(() => {
    (_, tab) = bos_board()
    opener = each(Opener.counter, Opener.sheet_reprice)
    tab.set_network(:late_request(3s), only: "of_post")
    tab.click(css(opener.screen))
    press(tab, :new_bid)
    scribble(tab)
    wait(2m)
    expect tab.is_enabled("Price") and tab.value("Price") == "425"
    tab.click("Cancel")
    press(tab, opener)
    expect has_fresh_ticket_on_top(tab, opener)
  })
}

test "a ticket isn't left under the sheet that a slow Back brings" {
  play(() => {
    (_, tab) = bos_board()
    tab.click(css(".offer .row-link"))
    tab.click("Bid at this price")
    tab.click("Post the bid")
    wait(1s)
    tab.click(css("dialog a.pair", showing: "Meets exactly"))
    tab.click(css("dialog .party.offer"))
    wait(6m)
    tab.set_network(:late_request(3s), only: "of_pair")
    tab.back()
    press(tab, :counter)
    wait(5s)
    expect tab.is_focused("Price") and tab.is_enabled("Price")
    tab.click("Cancel")
    expect tab.is_visible("Bid and offer for May 2027")
  })
}

// Back shows a sheet as it last was, and then starts it over if it has changed.
test "a ticket that's opened just after Back stays on top when the sheet catches up" {
  play(() => {
    desk = desk_with_offer()
    _ = desk.head.send(Server.posts.add(port_bid(440)))
    tab = desk.bo.open_tab("/posts/{desk.offer_id}")
    tab.click(css("dialog a.pair"))
    _ = desk.head.send(Server.posts.add(port_bid(435)))
    wait(2m)
    tab.set_network(:late_request(3s), only: "of_post")
    tab.back()
    press(tab, :counter)
    wait(5s)
    expect has_fresh_ticket_on_top(tab, :counter)
    tab.click("Cancel")
    expect tab.count(css(".board-sheet a.pair")) == 2
  })
}
