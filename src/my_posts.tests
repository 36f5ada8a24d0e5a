import test_tabs { css }
import server/scenarios { wait }
import ./main { play }
import ./posts
import ./testing/desks { desk_with_offer, open_desk }
import ./testing/page { offers, ticket_values }
import ./testing/samples { inland, inland_offer, port_bid }
import ./testing/users { trader }

with scenarios

test "a trader sees just their own posts, live ones first, and can post one again" with test_tabs {
  play(() => {
    (head, ann) = (open_desk(), trader("ann", inland))
    _ = head.send(Server.posts.add(port_bid(430)))
    _ = ann.send(Server.posts.add(inland_offer(101)))
    _ = ann.send(Server.posts.add(Ticket { ..inland_offer(102), expires_at: Clock.now() + 1m }))
    ann.send(Server.posts.withdraw(ann.send(Server.posts.add(port_bid(403)))))
    wait(2m)

    tab = ann.open_tab("/mine")
    expect tab.texts(css(".posted")) == ["R$ 101.00/sack", "US$ 403.00/ton", "R$ 102.00/sack"]
    expect tab.texts(css(".what"))
      == ["Offer for May 2027", "Bid for May 2027", "Offer for May 2027"]
    expect tab.texts(css("td .status")) == ["Live", "Withdrawn", "Expired"]
    expect tab.texts(css("tbody td"))[2..4] == ["Mar 1, 2027, 9:00 AM", "Mar 1, 2027, 10:00 AM"]

    tab.click("Post R$ 102.00/sack at Sorriso for May 2027 again")
    tab.click("Post the offer")
    expect tab.texts(css("td .status")) == ["Live", "Live", "Withdrawn", "Expired"]
    expect tab.texts(css(".posted"))[0] == "R$ 102.00/sack"
  })
}

test "a post that's made again keeps all but its expiry, which is 4 hours away" with test_tabs {
  play(() => {
    desk = desk_with_offer()
    _ = desk.ana.send(Server.posts.add(Ticket { ..inland_offer(110), tons: 600, note: "Non-GMO" }))
    wait(2h)
    anas = desk.ana.open_tab("/mine")
    anas.click("Post R$ 110.00/sack at Sorriso for May 2027 again")
    expect ticket_values(anas)
      == ["110.0000", "brl", "sack", "2027-05", "Sorriso", "600", "2027-03-01T15:00", "Non-GMO"]

    anas.click("Post the offer")
    expect anas.texts(css("td .status")) == ["Live", "Live", "Expired"]
    expect offers(desk.bo.open_tab("/")) == ["US$ 430.00", "US$ 446.67"]
  })
}

test "the second page starts where the first one ends" with test_tabs {
  play(() => {
    head = open_desk()
    tab = head.open_tab("/mine")
    expect tab.is_visible("You haven't posted a bid or an offer yet.")
    for tons in 1..=27 {
      _ = head.send(Server.posts.add(Ticket { ..port_bid(430), tons }))
    }

    wait(3s)
    tab.click("Next page")
    expect tab.texts(css("td small")) == ["Santos · 2 t", "Santos · 1 t"]
  })
}
