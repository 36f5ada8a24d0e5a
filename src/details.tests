import test_tabs { css }
import server/scenarios { becomes_true, wait }
import ../share/money { Quote }
import ../share/ticket { Ticket }
import ./catalog
import ./main { play }
import ./posts
import ./testing/desks { desk_with_offer, open_desk }
import ./testing/page { values }
import ./testing/samples { at_port, inland, inland_offer, june, port_bid }
import ./testing/saves { set_rate }
import ./testing/users { trader }

with scenarios

test "a post's sheet has its facts and each step of its arithmetic" with test_tabs {
  play(() => {
    (_, ann) = (open_desk(), trader("ann", inland))
    _ = ann.send(Server.posts.add(Ticket { ..inland_offer(110), tons: 1800, note: "Non-GMO" }))
    tab = trader("bo", at_port).open_tab("/")
    tab.click(css("a.row-link"))
    expect tab.texts(css(".headline p")) == ["US$ 446.67 per ton at Santos"]
    expect tab.texts(css(".facts dd")) == [
      "R$ 110.00/sack at Sorriso",
      "1,800 t",
      "Mar 1, 2027, 9:00 AM, by ann",
      "Mar 1, 2027, 10:00 AM",
      "Non-GMO",
    ]
    expect tab.texts(css(".working h4, .line")) == [
      "Price at Sorriso",
      "As posted R$ 110.00/sack",
      "From sack to ton ÷ 60 kg × 1,000 kg R$ 1,833.333333…/ton",
      "From BRL to USD ÷ 5 US$ 366.666666…/ton",
      "Freight, Sorriso → Santos",
      "The desk's cost R$ 400.00/ton",
      "From BRL to USD ÷ 5 US$ 80.00/ton",
      "Price at Santos",
      "Price plus freight 366.666666… + 80.00 US$ 446.666666…/ton",
      "Rounded once US$ 446.67/ton",
    ]
    tab.click("Close")
    expect tab.address() == "/"
  })
}

test "an unconverted post gets its arithmetic once the head adds the rate" with test_tabs {
  play(() => {
    (head, price) = (open_desk(), Quote { amount: 3010, currency: :cny, unit: "ton" })
    id = head.send(Server.posts.add(Ticket { ..port_bid(1), price }))
    tab = trader("ann", inland).open_tab("/posts/{id}")
    expect tab.texts(css(".headline p"))
      == ["Unconverted No CNY exchange rate. The desk head can add it."]
    expect tab.count(css(".line")) == 0

    set_rate(head, :cny, 7)
    wait(3s)
    expect tab.texts(css(".line")) == [
      "As posted CN¥ 3,010.00/ton",
      "From ton to sack ÷ 1,000 kg × 60 kg CN¥ 180.60/sack",
      "From CNY to USD ÷ 7 US$ 25.80/sack",
      "From USD to BRL × 5 R$ 129.00/sack",
      "The desk's cost R$ 400.00/ton",
      "From ton to sack ÷ 1,000 kg × 60 kg R$ 24.00/sack",
      "Price less freight 129.00 − 24.00 R$ 105.00/sack",
      "Rounded once R$ 105.00/sack",
    ]
  })
}

test "only the author has a Withdraw button, and a reader is told when it's used" with test_tabs {
  play(() => {
    (_, ann, bo) = (open_desk(), trader("ann", inland), trader("bo", at_port))
    address = "/posts/{ann.send(Server.posts.add(inland_offer(110)))}"
    (anns, bos) = (ann.open_tab(address), bo.open_tab(address))
    button = "Withdraw R$ 110.00/sack at Sorriso for May 2027"
    expect not bos.is_visible(button)
    anns.click(button)
    anns.click("Withdraw it")
    expect anns.is_visible("This has been withdrawn") and not anns.is_visible(button)
    expect becomes_true(3s, () => bos.is_visible("This post has expired or been withdrawn."))
  })
}

test "only its author can read a post that has expired" {
  play(() => {
    (_, ann, bo) = (open_desk(), trader("ann", inland), trader("bo", at_port))
    asking = Server.details.of_post(ann.send(Server.posts.add(inland_offer(110))))
    expect bo.send(asking)?.status == :live
    wait(1h)
    expect bo.send(asking) is none and ann.send(asking)?.status == :expired
  })
}

test "a post's sheet says how it compares with each one on the other side" with test_tabs {
  play(() => {
    (head, ann) = (open_desk(), trader("ann", inland))
    for ticket in [
      Ticket { ..port_bid(500), place: "Rio Verde" },
      port_bid(420),
      port_bid(435),
      Ticket { ..port_bid(500), month: june },
      inland_offer(120),
    ] {
      _ = head.send(Server.posts.add(ticket))
    }

    id = ann.send(Server.posts.add(inland_offer(106)))
    tab = ann.open_tab("/posts/{id}")
    expect tab.texts(css("dialog .pair strong"))
      == ["Meets by R$ 0.50/sack", "Short by R$ 4.00/sack", "No freight for Sorriso → Rio Verde"]
    expect tab.count(css("dialog .pair:not(.unmet)")) == 1
    ann.send(Server.posts.withdraw(id))
    expect becomes_true(3s, () => tab.count(css(".pair")) == 0)
  })
}

test "a flag opens its arithmetic, which lasts only while both posts are live" with test_tabs {
  play(() => {
    (head, ann) = (open_desk(), trader("ann", inland))
    _ = head.send(Server.posts.add(port_bid(435)))
    id = ann.send(Server.posts.add(inland_offer(106)))
    tab = ann.open_tab("/")
    tab.click(css("a.pair"))
    expect tab.texts(css(".working > .line b")) == [
      "R$ 106.00/sack",
      "R$ 1,766.666666…/ton",
      "US$ 353.333333…/ton",
      "R$ 400.00/ton",
      "US$ 80.00/ton",
      "US$ 433.333333…/ton",
    ]
    expect tab.texts(css(".answer .line")) == [
      "Bid less offer 435.00 − 433.333333… US$ 1.666666…/ton",
      "From ton to sack ÷ 1,000 kg × 60 kg US$ 0.10/sack",
      "From USD to BRL × 5 R$ 0.50/sack",
    ]
    ann.send(Server.posts.withdraw(id))
    expect becomes_true(
      3s,
      () => tab.is_visible("One of these posts has expired or been withdrawn."),
    )
  })
}

test "a pair's sheet names the route that's missing, and compares the two once it's added"
    with test_tabs {
  play(() => {
    desk = desk_with_offer()
    _ = desk.bo.send(Server.posts.add(Ticket {
      ..inland_offer(126),
      side: :bid,
      place: "Rio Verde",
    }))

    (hals, bos) = (desk.head.open_tab("/rates"), desk.bo.open_tab("/"))
    bos.click(css(".offer .row-link"))
    bos.click(css("dialog a.pair"))
    expect bos.texts(css("dialog .pair strong")) == ["No freight for Sorriso → Rio Verde"]
    expect bos.is_visible("These two can't be compared until the desk head adds that figure.")

    hals.click("Add a route")
    expect values(hals, ["Origin", "Destination", "Freight cost", "Currency", "Per"])
      == ["", "", "", "brl", ""]
    hals.type("Origin", "Sorriso")
    hals.type("Destination", "Rio Verde")
    hals.type("Freight cost", "300")
    hals.type("Per", "ton")
    hals.click("Save")
    expect becomes_true(
      3s,
      () => bos.texts(css("dialog .pair strong")) == ["Meets by US$ 10.00/ton"],
    )
    expect bos.texts(css(".answer .line")) == [
      "Bid less offer 126.00 − 123.00 R$ 3.00/sack",
      "From sack to ton ÷ 60 kg × 1,000 kg R$ 50.00/ton",
      "From BRL to USD ÷ 5 US$ 10.00/ton",
    ]
  })
}

test "a ticket shows what it would meet as it's typed" with test_tabs {
  play(() => {
    head = open_desk()
    for ticket in [port_bid(420), port_bid(435)] { _ = head.send(Server.posts.add(ticket)) }
    tab = trader("ann", inland).open_tab("/")
    tab.click("Post an offer")
    tab.type("Price", "110")
    tab.type("Month", "June 2027")
    expect tab.is_visible("There are no bids for June 2027 yet.")
    tab.type("Month", "May 2027")
    expect tab.texts(css(".preview > small, .preview strong"))
      == ["Against the nearest bid", "Short by R$ 3.50/sack"]
    expect tab.texts(css(".preview .party")) == ["Bid US$ 435.00/ton at Santos · Desk head"]
    tab.type("Price", "102")
    expect tab.texts(css(".preview > small, .preview strong"))
      == ["This would meet 2 bids", "Meets by R$ 4.50/sack"]
  })
}

test "a ticket whose time has passed meets nothing" with test_tabs {
  play(() => {
    _ = open_desk().send(Server.posts.add(port_bid(435)))
    tab = trader("ann", inland).open_tab("/")
    tab.click("Post an offer")
    tab.type("Price", "102")
    tab.type("Month", "May 2027")
    tab.type("Expires", "2027-03-01T08:00")
    expect tab.texts(css(".preview"))
      == ["This can't be compared with the board yet. That time has already passed."]
    tab.click("1 hour")
    expect tab.is_visible("This would meet 1 bid")
  })
}

test "a trader who has no terms is shown a preview in the ticket's" with test_tabs {
  play(() => {
    (head, ann) = (open_desk(), trader("ann", Terms { ..at_port, place: "Rio Verde" }))
    _ = head.send(Server.posts.add(port_bid(435)))
    _ = ann.send(Server.posts.add(inland_offer(110)))
    head.send(Server.catalog.remove_place("Rio Verde"))

    tab = ann.open_tab("/mine")
    tab.click("Reprice R$ 110.00/sack at Sorriso for May 2027")
    tab.type("Price", "102")
    expect tab.texts(css(".preview > :is(p, small), .preview strong"))
      == ["This would meet 1 bid", "Meets by R$ 4.50/sack"]
  })
}

test "a ticket that would be refused isn't compared" {
  play(() => {
    (_, ann) = (open_desk(), trader("ann", inland))
    _ = ann.send(Server.posts.add(port_bid(435)))
    for said in [inland_offer(0), Ticket { ..inland_offer(102), place: "x".repeat(10_000) }] {
      expect ann.send(Server.details.preview(said)) is not :compared(_)
    }
  })
}
