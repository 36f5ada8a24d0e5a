// Tickets, and the browser's Back and Forward.
import test_tabs { BrowserTab, css }
import extra/data_table { Query }
import server/scenarios { wait }
import ./main { play }
import ./my_posts
import ./posts
import ./sample_desk { for_a_day, port_bid, port_desk }

with scenarios, test_tabs

const card = ".book a.pair"

fn has_ticket(tab: BrowserTab) -> Bool { tab.count(css(".ticket")) > 0 }

test "Back closes a ticket, and the button then gives a fresh one on top" {
  set_time_limit(2m)
  (party, button, price, post) = each(
    (".party.offer", "Bid at this price", "430.0000", "Post the bid"),
    (".party.bid", "Offer at this price", "440.0000", "Post the offer"),
  )
  play(() => {
    wait(24h)
    desk = port_desk()
    _ = desk.head.send(Server.posts.add(for_a_day(port_bid(440))))
    tab = desk.bo.open_tab("/")
    tab.resize(390, 844)
    tab.click(css(card))
    tab.click(css("dialog {party}"))
    tab.click(button)
    tab.type("Price", "425")
    tab.back()
    expect tab.is_visible("Bid and offer for May 2027") and not has_ticket(tab)
    expect not tab.screen().contains("425")
    expect desk.bo.send(Server.my_posts.list(Query {})).total == 0

    wait(2m)
    tab.click(css("dialog {party}"))
    tab.click(button)
    expect tab.value("Price") == price and tab.value("Expires") == "2027-03-02T13:02"
    expect tab.texts(css(".preview strong")) == ["Meets exactly"]
    tab.click(post)
    expect desk.bo.send(Server.my_posts.list(Query {})).total == 1
  })
}
