import tasks
import test_tabs { BrowserTab, css, open_blank_tab }
import time { YearMonth }
import server/scenarios { TestClient, anonymous, wait }
import ../share/money { Quote }
import ./board
import ./main { play }
import ./testing/desks { open_desk }
import ./testing/samples { inland, inland_offer, june, port_bid }
import ./testing/users { invited, sign_in_by_form, trader }

with scenarios

test "only its author can withdraw a post, and only once" {
  play(() => {
    (head, ann, bo) = (open_desk(), invited("ann"), invited("bo"))
    withdrawing = Server.posts.withdraw(ann.send(Server.posts.add(port_bid(430))))
    for other in [head, bo] {
      expect other.send(withdrawing) fails e and e.message == "Only its author can withdraw a post."
    }

    expect anonymous().send(withdrawing) fails e and e.kind is :signed_out
    ann.send(withdrawing)
    expect ann.send(withdrawing) fails e and e.message.contains("already been withdrawn")
  })
}

test "a ticket that makes no sense is refused with the reason" {
  play(() => {
    (head, good) = (open_desk(), port_bid(430))
    mistakes: List<(Ticket, Text)> = [
      (port_bid(0), "Enter a price above 0."),
      (Ticket { ..good, place: "Oz" }, "that delivery point"),
      (Ticket { ..good, price: Quote { ..good.price, unit: "pint" } }, "that unit"),
      (Ticket { ..good, expires_at: Clock.now() }, "That time has already passed."),
      (Ticket { ..good, expires_at: Clock.now() + 721h }, "at most 30 days"),
      (Ticket { ..good, month: YearMonth { year: 2027, month: 1 } }, "January 2027 is over."),
      (Ticket { ..good, month: YearMonth { year: 9999, month: 12 } }, "the next 24 months"),
    ]

    for (mistaken, reason) in mistakes {
      expect head.send(Server.posts.add(mistaken)) fails e and e.message.contains(reason)
    }
  })
}

// A scene starts at 09:00 UTC on March 1, when February has three hours left in the last time zone.
test "a month can be traded until it has ended everywhere" {
  play(() => {
    head = open_desk()
    february = Ticket { ..port_bid(430), month: YearMonth { year: 2027, month: 2 } }
    _ = head.send(Server.posts.add(february))
    too_long = Server.posts.add(Ticket { ..february, expires_at: Clock.now() + 4h })
    expect head.send(too_long) fails e and e.message == "A post can't outlast its delivery month."
    wait(3h)
    expect head.send(too_long) fails e and e.message == "February 2027 is over."
  })
}

test "a unit or a place that a post names can't be removed, even once the post has ended" {
  play(() => {
    head = open_desk()
    price = Quote { amount: 11, currency: :usd, unit: "bushel" }
    id = head.send(Server.posts.add(Ticket { ..port_bid(1), place: "Rio Verde", price }))
    head.send(Server.posts.withdraw(id))
    expect head.send(Server.catalog.remove_unit("bushel")) fails e and e.message.contains("A post")
    expect head.send(Server.catalog.remove_place("Rio Verde")) fails e
      and e.message.contains("A post")
  })
}

test "one trader can't flood a month" {
  play(() => {
    (_, ann, posting) = (open_desk(), invited("ann"), Server.posts.add(port_bid(430)))
    replies = tasks.map_index(60, _ => ann.post_call(posting))
    expect replies.count(reply => reply.status() == 200) == 50
    expect replies.count(reply => reply.contains("You already have 50 live posts for May 2027."))
      == 10
  })
}

test "only a trader's own live posts in that month count toward their limit" {
  play(() => {
    (head, ann) = (open_desk(), invited("ann"))
    ids = List.filled_by(49, _ => ann.send(Server.posts.add(port_bid(430))))
    brief = ann.send(Server.posts.add(Ticket { ..inland_offer(110), expires_at: Clock.now() + 1m }))
    _ = head.send(Server.posts.add(port_bid(430)))
    june_id = ann.send(Server.posts.add(Ticket { ..port_bid(430), month: june }))

    _ = ann.send(Server.posts.replace(ids[0], port_bid(431)))
    ann.send(Server.posts.withdraw(ids[1]))
    wait(1m)
    for _ in 0..2 { _ = ann.send(Server.posts.add(port_bid(432))) }

    for id in [brief, june_id] {
      expect ann.send(Server.posts.replace(id, port_bid(433))) fails e
        and e.message == "You already have 50 live posts for May 2027. Withdraw one first."
    }
  })
}

// ## Through the page

fn start_offer(tab: BrowserTab, price: Str) {
  tab.click("Post an offer")
  tab.type("Price", price)
  tab.type("Month", "May 2027")
}

fn offers_of(client: TestClient) -> List<Ticket> {
  books = client.send(Server.board.current())?.books else []
  books.flat_map(book => book.offers.map(listing => listing.ticket))
}

test "a ticket starts in its author's terms, and its time is in their zone" with test_tabs {
  play(() => {
    (_, ann) = (open_desk(), trader("ann", inland))
    tab = open_blank_tab()
    tab.set_time_zone("America/Sao_Paulo")
    tab.visit("/")
    sign_in_by_form(tab, "ann", "a-password")
    start_offer(tab, "105.25")
    tab.type("Metric tons", "600")
    tab.type("Note (optional)", "Fazenda Aurora")
    tab.type("Expires", "2027-03-01T05:00")
    tab.click("Post the offer")
    expect tab.is_visible("That time has already passed.") and tab.value("Price") == "105.25"

    tab.type("Expires", "2027-03-01T17:00")
    tab.click("Post the offer")
    expires_at = time.parse("2027-03-01T20:00:00Z") else panic("that's a time")
    expect offers_of(ann)
      == [Ticket { ..inland_offer(105.25), tons: 600, note: "Fazenda Aurora", expires_at }]
    expect tab.is_visible("Your offer is on the board.")
  })
}

test "a button sets the expiration time" with test_tabs {
  play(() => {
    (_, tab) = (open_desk(), trader("ann", inland).open_tab("/"))
    tab.click("Post a bid")
    expect tab.value("Expires") == "2027-03-01T13:00"
    tab.click("1 week")
    expect tab.value("Expires") == "2027-03-08T09:00"
  })
}

test "an offer is posted once, whatever the network does" with test_tabs {
  play(() => {
    (_, ann) = (open_desk(), trader("ann", inland))
    tab = ann.open_tab("/")
    start_offer(tab, "105")
    tab.set_network(each(:lost_request(1), :lost_reply(1), :repeat(5s)))
    tab.click("Post the offer")
    wait(45s)
    expect offers_of(ann).size == 1 and not tab.is_visible("Post the offer")
  })
}

// ## Repricing

const reprice_button = "Reprice R$ 110.00/sack at Sorriso for May 2027"

test "repricing keeps the rest of the ticket, and the sheet follows the new post" with test_tabs {
  play(() => {
    (_, ann) = (open_desk(), trader("ann", inland))
    first = Ticket { ..inland_offer(110), tons: 600, note: "Non-GMO" }
    tab = ann.open_tab("/posts/{ann.send(Server.posts.add(first))}")
    tab.click(reprice_button)
    tab.type("Price", "0")
    tab.click("Post the offer")
    expect tab.is_visible("Enter a price above 0.") and offers_of(ann) == [first]

    tab.type("Price", "108")
    tab.click("Post the offer")
    expect offers_of(ann) == [Ticket { ..first, price: inland_offer(108).price }]
    expect tab.texts(css(".headline strong")) == ["R$ 108.00"]
  })
}

test "a post that expires while it's being repriced is still replaced" with test_tabs {
  play(() => {
    (_, ann) = (open_desk(), trader("ann", inland))
    first = Ticket { ..inland_offer(110), expires_at: Clock.now() + 10s }
    tab = ann.open_tab("/posts/{ann.send(Server.posts.add(first))}")
    tab.click(reprice_button)
    wait(15s)
    tab.click("1 hour")
    tab.click("Post the offer")
    expect offers_of(ann).size == 1
  })
}

test "a post is replaced only by its author, and only once if two of their screens race" {
  play(() => {
    (head, ann) = (open_desk(), trader("ann", inland))
    replacing =
      Server.posts.replace(ann.send(Server.posts.add(inland_offer(110))), inland_offer(108))
    expect head.send(replacing) fails e and e.kind is :forbidden
    replies = tasks.map_index(3, _ => ann.post_call(replacing))
    expect replies.count(reply => reply.status() == 200) == 1 and offers_of(ann).size == 1
  })
}

test "a post that was repriced after it expired can't be repriced or withdrawn again" {
  play(() => {
    (_, ann) = (open_desk(), trader("ann", inland))
    id = ann.send(Server.posts.add(inland_offer(110)))
    wait(1h)
    repriced = inland_offer(108)
    _ = ann.send(Server.posts.replace(id, repriced))

    refusal = "That post has already been withdrawn or replaced."
    expect ann.send(Server.posts.replace(id, inland_offer(107))) fails e and e.message == refusal
    expect ann.send(Server.posts.withdraw(id)) fails e and e.message == refusal
    expect offers_of(ann) == [repriced]
  })
}
