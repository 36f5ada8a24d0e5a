import tasks
import test_tabs { css }
import server/scenarios { TestClient, anonymous, becomes_true, kill, start, wait }
import ../share/money { Currency, Quote, TenThousandths }
import ../share/ticket { Ticket }
import ./main { play }
import ./posts
import ./reading
import ./testing/desks { desk_with_offer, open_desk }
import ./testing/page { bids, cards, offers }
import ./testing/samples { april, at_port, inland, inland_offer, port_bid, sample_factors }
import ./testing/saves { set_rate }
import ./testing/users { trader }

with scenarios

test "each trader reads the same posts in their own terms, best first" with test_tabs {
  play(() => {
    (_, ann, bo) = (open_desk(), trader("ann", inland), trader("bo", at_port))
    for ticket in [port_bid(420), Ticket { ..port_bid(425), tons: 5000 }] {
      _ = bo.send(Server.posts.add(ticket))
    }

    for ticket in [inland_offer(110), inland_offer(106)] { _ = ann.send(Server.posts.add(ticket)) }

    (anns, bos) = (ann.open_tab("/"), bo.open_tab("/"))
    expect bids(anns) == ["R$ 103.50", "R$ 102.00"] and offers(anns) == ["R$ 106.00", "R$ 110.00"]
    expect bids(bos) == ["US$ 425.00", "US$ 420.00"] and offers(bos) == ["US$ 433.33", "US$ 446.67"]
    expect anns.texts(css(".posted"))
      == ["US$ 425.00/ton", "US$ 420.00/ton", "R$ 106.00/sack", "R$ 110.00/sack"]
    expect anns.texts(css(".trader")) == ["bo", "bo", "You", "You"]
    expect anns.is_visible("Santos · 5,000 t") and anns.is_visible("Bid per sack at Sorriso")
    expect anns.texts(css(".trader + small")) == List<Text>.filled(4, "Expires in 59 minutes")
    expect anns.texts(css(".ticker b")) == ["USD/BRL 5"]

    bos.type("Your unit", "bushel")
    expect bids(bos) == ["US$ 11.5666", "US$ 11.4305"]
  })
}

test "each month's tab has its best prices, and shows just that month" with test_tabs {
  play(() => {
    (_, bo) = (open_desk(), trader("bo", at_port))
    for ticket in [port_bid(420), port_bid(425), inland_offer(111), inland_offer(108)] {
      _ = bo.send(Server.posts.add(ticket))
    }

    early = bo.send(Server.posts.add(Ticket { ..port_bid(415), month: april }))

    tab = bo.open_tab("/")
    expect tab.texts(css(".book h2")) == ["April 2027", "May 2027"]
    expect tab.texts(css(".month-tabs b"))
      == ["3 live", "2 live", "US$ 415.00", "—", "US$ 425.00", "US$ 440.00"]
    tab.click(css("[role=tab] strong", text: "April 2027"))
    expect bids(tab) == ["US$ 415.00"] and tab.is_visible("No offers for April 2027")
    bo.send(Server.posts.withdraw(early))
    expect becomes_true(3s, () => tab.texts(css(".book h2")) == ["May 2027"])
    _ = bo.send(Server.posts.add(Ticket { ..port_bid(416), month: april }))
    wait(3s)
    expect tab.texts(css(".book h2")) == ["April 2027", "May 2027"]
  })
}

type DrawnMonth = Int where 4 <= it <= 5
type TabStep = pick(DrawnMonth) | pick_all | post_or_withdraw(DrawnMonth)

// June always has a post, so there's always a month to lose sight of.
test "only its reader's click narrows the board to one month" (steps: [TabStep; 12])
    with test_tabs {
  set_time_limit(2m)
  play(() => {
    head = open_desk()
    head.send(Server.reading.choose(at_port))
    var post_ids = Map.of([4, 5, 6], month => (month, post_in(head, month))), picked: Int? = none
    tab = head.open_tab("/")
    for step in steps {
      match step {
        :pick(month) => if post_ids.has(month) {
          tab.click(css("[role=tab] strong", text: title_of(month)))
          picked = month
        }
        :pick_all => {
          tab.click(css("[role=tab] strong", text: "All months"))
          picked = none
        }
        :post_or_withdraw(month) => if post_ids.swap_remove(month) is some(id) {
          head.send(Server.posts.withdraw(id))
          if picked == month { picked = none }
        } else {
          post_ids[month] = post_in(head, month)
        }
      }

      wait(2s)
      shown = post_ids.keys().sorted().filter(month => picked is none or picked == month)
      expect tab.texts(css(".book h2")) == shown.map(title_of)
    }
  })
}

fn post_in(author: TestClient, month: Int) -> Text {
  author.send(Server.posts.add(Ticket { ..port_bid(420), month: YearMonth { year: 2027, month } }))
}

fn title_of(month: Int) -> Text { "{time.month_names[month - 1]} 2027" }

test "a post that lacks a rate goes last, and says what's missing" with test_tabs {
  play(() => {
    (head, bo) = (open_desk(), trader("bo", at_port))
    for ticket in [Ticket { ..inland_offer(90), place: "Rio Verde" }, inland_offer(105)] {
      _ = head.send(Server.posts.add(ticket))
    }

    tab = bo.open_tab("/")
    expect offers(tab) == ["US$ 430.00", "Unconverted"]
    expect tab.is_visible("No freight between Rio Verde and Santos")

    set_rate(head, :brl, 4)
    expect becomes_true(3s, () => offers(tab) == ["US$ 537.50", "Unconverted"])
    set_rate(head, :brl, none)
    expect becomes_true(3s, () => offers(tab) == ["Unconverted", "Unconverted"])
    expect tab.is_visible("No BRL exchange rate")
  })
}

test "a post leaves an open board when it expires" with test_tabs {
  play(() => {
    (_, bo) = (open_desk(), trader("bo", at_port))
    _ = bo.send(Server.posts.add(Ticket { ..port_bid(420), expires_at: Clock.now() + 20s }))
    tab = bo.open_tab("/")
    wait(15s)
    expect bids(tab) == ["US$ 420.00"]
    wait(8s)
    expect bids(tab).is_empty() and tab.has_text(css(".empty"), "no live bids or offers")
  })
}

test "two bids that show the same price are ranked by their exact ones, and then by age" {
  play(() => {
    (_, ann) = (open_desk(), trader("ann", inland))
    ids = [
      port_bid(430),
      port_bid(430.01),
      Ticket { ..port_bid(430), expires_at: Clock.now() + 1m },
    ].map(ticket => ann.send(Server.posts.add(ticket)))
    shown = ann.send(Server.board.current()) else panic("Ann has terms")
    expect shown.books[0].bids.map(listing => listing.id) == [ids[1], ids[0], ids[2]]
    expect anonymous().send(Server.board.current()) fails e and e.kind is :signed_out
  })
}

test "a post that's sent again after a restart is on the board once" with test_tabs {
  play(() => {
    (_, ann) = (open_desk(), trader("ann", inland))
    (same_call, posting) =
      (ann.with_header("idempotency-key", "k1"), Server.posts.add(port_bid(430)))
    _ = same_call.send(posting)
    kill()
    start([])
    _ = same_call.send(posting)
    expect bids(ann.open_tab("/")) == ["R$ 105.00"]
  })
}

// ## Flags

test "everyone sees the same pairs flagged, with the margin in their own terms" with test_tabs {
  play(() => {
    (head, ann, bo) = (open_desk(), trader("ann", inland), trader("bo", at_port))
    for ticket in [port_bid(440), port_bid(429), Ticket { ..port_bid(500), month: april }] {
      _ = bo.send(Server.posts.add(ticket))
    }

    for ticket in [inland_offer(108), inland_offer(105), inland_offer(109)] {
      _ = ann.send(Server.posts.add(ticket))
    }

    tab = ann.open_tab("/")
    expect cards(tab) == ["Meets by R$ 3.00/sack", "Meets exactly"]
    expect tab.texts(css(".party"))[..2]
      == ["Bid US$ 440.00/ton at Santos · bo", "Offer R$ 105.00/sack at Sorriso · ann"]
    expect tab.texts(css("tr:has(.flag) .price")) == ["R$ 108.00", "R$ 105.00", "R$ 108.00"]
    expect tab.texts(css("td .flag")) == ["Meets 2", "Meets 1", "Meets 1"]
    expect tab.texts(css(".month-tabs .flag")) == ["2"]
    expect cards(bo.open_tab("/")) == ["Meets by US$ 10.00/ton", "Meets exactly"]

    // Nothing on the board can be converted to these terms.
    head.send(Server.reading.choose(Terms { currency: :eur, unit: "sack", place: "Rio Verde" }))
    expect cards(head.open_tab("/")) == ["Meets by US$ 10.00/ton", "Meets exactly"]
  })
}

// The bid in reais is only R$ 2 a sack over, but that's more than US$ 5 a ton.
test "pairs are ranked by what their margins are worth" with test_tabs {
  play(() => {
    (_, bo) = (open_desk(), trader("bo", at_port))
    for said in [port_bid(435), Ticket { ..inland_offer(107), side: :bid }, inland_offer(105)] {
      _ = bo.send(Server.posts.add(said))
    }

    expect cards(bo.open_tab("/")) == ["Meets by US$ 6.67/ton", "Meets by US$ 5.00/ton"]
  })
}

test "a margin in a currency with no rate comes after one in dollars" with test_tabs {
  play(() => {
    (desk, asked) = (desk_with_offer(), Quote { amount: 3_400_000, currency: :pyg, unit: "ton" })
    for said in [
      port_bid(435),
      Ticket { ..port_bid(1), price: Quote { ..asked, amount: 3_401_000 } },
    ] {
      _ = desk.bo.send(Server.posts.add(said))
    }

    _ = desk.ana.send(Server.posts.add(Ticket { ..port_bid(1), side: :offer, price: asked }))
    expect cards(desk.bo.open_tab("/")) == ["Meets by US$ 5.00/ton", "Meets by Gs. 1,000.00/ton"]
  })
}

// A bid that's over the offer by so much of its own currency for each kilogram.
data DrawnBid { currency: Currency, is_per_sack: Bool, margin: u8 }

// Of the currencies that have a rate, only the dollar has an offer, so each bid meets just one.
test "a month's cards are the widest in dollars, and then by currency code and width" (
  drawn: List<DrawnBid>,
) {
  rates = Map.of([(Currency.usd, 1), (Currency.brl, 5)], entry => entry)
  tickets = drawn.map(bid => {
    port_ticket(:bid, bid.currency, (rates.get(bid.currency) else 1) + bid.margin, bid.is_per_sack)
  }) + Currency.all.filter(it => it != :brl).map(it => port_ticket(:offer, it, 1, false))

  ranks = List.filled_by(drawn.size, at => match rates.get(drawn[at].currency) {
    some(rate) => (0, Text(""), -5 * Int(drawn[at].margin) / rate, at)
    none => (1, Text(drawn[at].currency.code), -Int(drawn[at].margin), at)
  })

  now = Clock.now()
  reader = Viewpoint { user_id: "bo", terms: at_port, factors: sample_factors(), now }
  book = Book(State {}, reader, List.filled_by(tickets.size, at => {
    SignedPost { id: "{at}", author_id: "bo", post: Post { ticket: tickets[at], posted_at: now } }
  }))

  expect book.pairs.map(pair => pair.bid.id)
    == ranks.sorted()[..min(6, drawn.size)].map(rank => "{rank.3}")
}

fn port_ticket(side: Side, currency: Currency, per_kilogram: Int, is_per_sack: Bool) -> Ticket {
  (unit, kilograms) = if is_per_sack { ("sack", 60) } else { ("ton", 1000) }
  Ticket {
    ..port_bid(1),
    side,
    price: Quote { amount: TenThousandths(1) * (per_kilogram * kilograms), currency, unit },
  }
}

test "a flag goes when a post is withdrawn or expires, or a rate moves" with test_tabs {
  play(() => {
    (head, ann) = (open_desk(), trader("ann", inland))
    _ = head.send(Server.posts.add(Ticket { ..port_bid(430.01), expires_at: Clock.now() + 30s }))
    offer_id = ann.send(Server.posts.add(inland_offer(105)))
    tab = ann.open_tab("/")
    expect cards(tab) == ["Meets by less than R$ 0.01/sack"]
    match each(0..3) {
      0 => ann.send(Server.posts.withdraw(offer_id))
      1 => wait(30s)
      else => set_rate(head, :brl, 4.99)
    }

    expect becomes_true(3s, () => tab.count(css(".pair, .flag")) == 0)
  })
}

test "traders who post at the same moment are all flagged, and the pairs left out are counted"
    with test_tabs {
  play(() => {
    _ = open_desk()
    traders = ["ann", "bo", "cy"].map(name => trader(name, inland))
    _ = tasks.map_index(6, turn => {
      traders[turn / 2].post_call(
        Server.posts.add(if turn % 2 == 0 { port_bid(440) } else { inland_offer(105) })
      )
    })

    tab = traders[0].open_tab("/")
    expect tab.texts(css("td .flag")) == List<Text>.filled(6, "Meets 3") and cards(tab).size == 6
    expect tab.is_visible("3 more pairs meet. Open a flagged post to see all of its own.")
  })
}

test "only the trader whose post is met is told, and only once" with test_tabs {
  play(() => {
    (head, ann) = (open_desk(), trader("ann", inland))
    _ = ann.send(Server.posts.add(inland_offer(105)))
    (anns, bos) = (ann.open_tab("/"), trader("bo", at_port).open_tab("/"))
    for said in [port_bid(430), port_bid(431)] {
      _ = head.send(Server.posts.add(said))
      wait(3s)
    }

    expect anns.is_visible("Your offer of R$ 105.00/sack at Sorriso for May 2027 meets a bid.")
    expect anns.count(css(".toast")) == 1 and bos.count(css(".toast")) == 0

    anns.hide()
    _ = ann.send(Server.posts.add(inland_offer(104)))
    wait(35s)
    expect anns.title() == "(2 met) Board · Soybean Desk" and bos.title() == "Board · Soybean Desk"
  })
}
