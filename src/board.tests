import test_tabs { BrowserTab, css }
import server/scenarios { anonymous, becomes_true, kill, start, wait }
import ../share/ticket { Ticket }
import ./main { play }
import ./posts
import ./rates { set_rate }
import ./restating { at_port, inland }
import ./sample_desk { inland_offer, open_desk, port_bid, reais_a_sack, trader }

with scenarios

const april = YearMonth { year: 2027, month: 4 }

fn bids(tab: BrowserTab) -> List<Text> { tab.texts(css(".book-side.bid .price")) }
fn offers(tab: BrowserTab) -> List<Text> { tab.texts(css(".book-side.offer .price")) }

test "each trader reads the same posts in their own terms, best first" with test_tabs {
  play(() => {
    (_, ann, bo) = (open_desk(), trader("ann", inland), trader("bo", at_port))
    for ticket in [port_bid(420), Ticket { ..port_bid(425), tons: 5000 }] {
      _ = bo.send(Server.posts.add(ticket))
    }

    for ticket in [inland_offer(110), inland_offer(106)] { _ = ann.send(Server.posts.add(ticket)) }

    (anns, bos) = (ann.open_tab("/"), bo.open_tab("/"))
    expect bids(anns) == ["R$ 103.50", "R$ 102.00"] and offers(anns) == ["R$ 106.00", "R$ 110.00"]
    expect bids(bos) == ["US$ 425.00", "US$ 420.00"] and offers(bos) == ["US$ 433.33", "US$ 446.67"]
    expect anns.texts(css(".posted"))
      == ["US$ 425.00/ton", "US$ 420.00/ton", "R$ 106.00/sack", "R$ 110.00/sack"]
    expect anns.texts(css(".trader")) == ["bo", "bo", "You", "You"]
    expect anns.is_visible("Santos · 5,000 t") and anns.is_visible("Bid per sack at Sorriso")
    expect anns.texts(css(".ticker b")) == ["USD/BRL 5"]

    bos.type("Your unit", "bushel")
    expect bids(bos) == ["US$ 11.5666", "US$ 11.4305"]
  })
}

test "each month's tab has its best prices, and shows just that month" with test_tabs {
  play(() => {
    (_, bo) = (open_desk(), trader("bo", at_port))
    for ticket in [port_bid(420), port_bid(425), inland_offer(111), inland_offer(108)] {
      _ = bo.send(Server.posts.add(ticket))
    }

    early = bo.send(Server.posts.add(Ticket { ..port_bid(415), month: april }))

    tab = bo.open_tab("/")
    expect tab.texts(css(".book h2")) == ["April 2027", "May 2027"]
    expect tab.texts(css(".month-tabs b"))
      == ["3 live", "2 live", "US$ 415.00", "—", "US$ 425.00", "US$ 440.00"]
    tab.click(css("[role=tab] strong", text: "April 2027"))
    expect bids(tab) == ["US$ 415.00"]
    bo.send(Server.posts.withdraw(early))
    expect becomes_true(3s, () => tab.texts(css(".book h2")) == ["May 2027"])
  })
}

test "a post that lacks a rate goes last, and says what's missing" with test_tabs {
  play(() => {
    (head, bo) = (open_desk(), trader("bo", at_port))
    for ticket in [Ticket { ..inland_offer(90), place: "Rio Verde" }, inland_offer(105)] {
      _ = head.send(Server.posts.add(ticket))
    }

    tab = bo.open_tab("/")
    expect offers(tab) == ["US$ 430.00", "Unconverted"]
    expect tab.is_visible("No freight for Rio Verde → Santos")

    set_rate(head, :brl, 4)
    expect becomes_true(3s, () => offers(tab) == ["US$ 537.50", "Unconverted"])
    set_rate(head, :brl, none)
    expect becomes_true(3s, () => offers(tab) == ["Unconverted", "Unconverted"])
    expect tab.is_visible("No BRL exchange rate")
  })
}

test "a post leaves an open board when it expires" with test_tabs {
  play(() => {
    (_, bo) = (open_desk(), trader("bo", at_port))
    _ = bo.send(Server.posts.add(Ticket { ..port_bid(420), expires_at: Clock.now() + 20s }))
    tab = bo.open_tab("/")
    wait(15s)
    expect bids(tab) == ["US$ 420.00"]
    wait(8s)
    expect bids(tab).is_empty() and tab.has_text(css(".empty"), "no live bids or offers")
  })
}

test "two bids that show the same price are ranked by their exact ones, and then by age" {
  play(() => {
    (_, ann) = (open_desk(), trader("ann", inland))
    ids = [
      port_bid(430),
      port_bid(430.01),
      Ticket { ..port_bid(430), expires_at: Clock.now() + 1m },
    ].map(ticket => ann.send(Server.posts.add(ticket)))
    shown = ann.send(Server.board.current()) else panic("Ann has terms")
    expect shown.books[0].bids.map(listing => listing.id) == [ids[1], ids[0], ids[2]]
    expect anonymous().send(Server.board.current()) fails e and e.kind is :signed_out
  })
}

test "a post that's sent again after a restart is on the board once" with test_tabs {
  play(() => {
    (_, ann) = (open_desk(), trader("ann", inland))
    (same_call, posting) =
      (ann.with_header("idempotency-key", "k1"), Server.posts.add(port_bid(430)))
    _ = same_call.send(posting)
    kill()
    start([])
    _ = same_call.send(posting)
    expect bids(ann.open_tab("/")) == ["R$ 105.00"]
  })
}
