// "Bid at this price" and "Offer at this price", through the page.
import test_tabs { BrowserTab, css, open_blank_tab, open_tab }
import time
import server/scenarios { becomes_true, wait }
import ../../share/ticket { Ticket }
import ../board
import ../freight
import ../main { play }
import ../posts
import ../testing/desks { Desk, desk_with_offer }
import ../testing/page { bids, cards, offers, preview_verdicts, ticket_values }
import ../testing/samples { for_a_day, from_port, inland_offer, june, may, port_bid, reais_a_sack }
import ../testing/saves { set_premiums, set_rate }
import ../testing/users { sign_in_by_form }

with scenarios, test_tabs

const bid_button = "Bid at this price"
const offer_button = "Offer at this price"

// Ana's offer has a volume and a note, and Bo's bid is a little short of it.
fn desk_with_bid() -> Desk {
  desk = desk_with_offer(tons: 1800, note: "Farm lot 7")
  _ = desk.bo.send(Server.posts.add(for_a_day(port_bid(420))))
  desk
}

fn bo_on_offer(desk: Desk) -> BrowserTab { desk.bo.open_tab("/posts/{desk.offer_id}") }

fn ana_on_bid(desk: Desk) -> BrowserTab {
  board = desk.ana.send(Server.board.current()) else panic("Ana has terms")
  desk.ana.open_tab("/posts/{board.books[0].bids[0].id}")
}

// Each live post, with the bids first and the best of each side on top.
fn live_posts(desk: Desk) -> List<Text> {
  books = desk.ana.send(Server.board.current())?.books else []
  books.flat_map(book => book.bids + book.offers).map(row => {
    volume = row.ticket.tons.map(tons => ", {tons} t") else ""
    "{row.author} {row.ticket.side.name}s {row.ticket.label()}{volume}"
  })
}

const anas_offer = "Ana offers R$ 105.00/sack at Sorriso for May 2027, 1800 t"
const bos_bid = "Bo bids US$ 420.00/ton at Santos for May 2027"

fn has_button(tab: BrowserTab) -> Bool { tab.screen().contains("at this price") }

test "a bid at a colleague's price meets their offer, and changes no other post" {
  play(() => {
    desk = desk_with_bid()
    (anas, bos) = (desk.ana.open_tab("/"), desk.bo.open_tab("/"))
    bos.click(css(".offer .row-link"))
    expect cards(anas).is_empty() and not bos.is_visible(offer_button)
    bos.click(bid_button)
    expect bos.is_visible("Bid to buy") and preview_verdicts(bos) == ["Meets exactly"]
    expect ticket_values(bos)
      == ["430.0000", "usd", "ton", "2027-05", "Santos", "1800", "2027-03-01T13:00", ""]
    expect live_posts(desk) == [bos_bid, anas_offer]

    bos.click("Post the bid")
    bos.click("Close")
    wait(1s)
    expect cards(anas) == ["Meets exactly"] and cards(bos) == ["Meets exactly"]
    expect bids(anas) == ["R$ 105.00", "R$ 102.00"]
    expect live_posts(desk)
      == ["Bo bids US$ 430.00/ton at Santos for May 2027, 1800 t", bos_bid, anas_offer]
  })
}

test "on a phone the button is in view under the price, and gives an offer with no volume" {
  play(() => {
    desk = desk_with_bid()
    anas = ana_on_bid(desk)
    anas.resize(320, 568)
    (price, button) = (anas.bounding_box(css(".headline")), anas.bounding_box(offer_button))
    expect 0 <= button.y - (price.y + price.height) < 24 and button.y + button.height < 568
    expect 0 <= button.x and button.x + button.width <= 320

    anas.click(offer_button)
    expect anas.is_visible("Offer to sell")
    expect ticket_values(anas)
      == ["102.0000", "brl", "sack", "2027-05", "Sorriso", "", "2027-03-01T13:00", ""]
    anas.click("Post the offer")
    bos = desk.bo.open_tab("/")
    expect offers(bos) == ["US$ 420.00", "US$ 430.00"] and cards(bos) == ["Meets exactly"]
  })
}

test "the price is at the month's rate, and stays as it is when that changes" {
  play(() => {
    desk = desk_with_bid()
    set_premiums(desk.head, :brl, [(may, 0.25)])
    anas = ana_on_bid(desk)
    anas.click(offer_button)
    opened = ticket_values(anas)
    expect opened[0] == "108.3000" and preview_verdicts(anas) == ["Meets exactly"]

    set_premiums(desk.head, :brl, [(may, none)])
    wait(1s)
    expect ticket_values(anas) == opened and preview_verdicts(anas) == ["Short by R$ 6.30/sack"]
    anas.click("Cancel")
    expect live_posts(desk) == [bos_bid, anas_offer]

    anas.click(offer_button)
    expect anas.value("Price") == "102.0000"
  })
}

test "what's posted is the ticket as the trader changed it" {
  play(() => {
    desk = desk_with_bid()
    bos = bo_on_offer(desk)
    bos.click(bid_button)
    bos.type("Price", "425")
    bos.type("Metric tons", "500")
    expect preview_verdicts(bos) == ["Short by US$ 5.00/ton"]
    bos.click("Post the bid")
    bos.click("Close")
    expect bids(bos) == ["US$ 425.00", "US$ 420.00"] and bos.count(css(".flag, .pair")) == 0
    expect live_posts(desk)
      == ["Bo bids US$ 425.00/ton at Santos for May 2027, 500 t", bos_bid, anas_offer]
  })
}

test "the ticket outlasts the post that it came from" {
  play(() => {
    desk = desk_with_bid()
    bos = bo_on_offer(desk)
    bos.click(bid_button)
    opened = ticket_values(bos)
    desk.ana.send(Server.posts.withdraw(desk.offer_id))
    expect becomes_true(3s, () => bos.is_visible("There are no offers for May 2027 yet."))
    expect ticket_values(bos) == opened
    bos.click("Post the bid")
    expect live_posts(desk) == ["Bo bids US$ 430.00/ton at Santos for May 2027, 1800 t", bos_bid]
    expect not has_button(bos)
  })
}

test "there's no button on the reader's own post, or at a price of zero or below" {
  play(() => {
    desk = desk_with_bid()
    anas = desk.ana.open_tab("/posts/{desk.offer_id}")
    expect anas.texts(css(".headline strong")) == ["R$ 105.00"] and not has_button(anas)
    for (said, figure) in [(port_bid(80), "R$ 0.00"), (port_bid(70), "R$ −3.00")] {
      anas.visit("/posts/{desk.bo.send(Server.posts.add(Ticket { ..said, month: june }))}")
      expect anas.texts(css(".headline strong")) == [figure] and not has_button(anas)
    }
  })
}

test "the button comes and goes with the rate, and with the connection" {
  set_time_limit(2m)
  play(() => {
    desk = desk_with_bid()
    bos = bo_on_offer(desk)
    expect bos.is_visible(bid_button)
    set_rate(desk.head, :brl, none)
    expect becomes_true(3s, () => not has_button(bos))
    set_rate(desk.head, :brl, 5)
    expect becomes_true(3s, () => bos.is_visible(bid_button))

    bos.set_network(:offline)
    expect becomes_true(1m, () => not has_button(bos))
    bos.set_network(:ok)
    expect becomes_true(15s, () => bos.is_visible(bid_button))
  })
}

// ## Awkward cases

test "a price that was rounded down for the sheet still meets, and reads the same" {
  play(() => {
    desk = desk_with_bid()
    id = desk.ana.send(Server.posts.replace(desk.offer_id, inland_offer(106)))
    bos = desk.bo.open_tab("/posts/{id}")
    expect bos.texts(css(".headline strong")) == ["US$ 433.33"]
    bos.click(bid_button)
    expect bos.value("Price") == "433.3334"
    bos.click("Post the bid")
    bos.click("Close")
    expect bids(bos)[0] == "US$ 433.33" and cards(bos) == ["Meets by less than US$ 0.01/ton"]
  })
}

test "the sheet says that the two won't be flagged, until the haul back is priced" {
  play(() => {
    desk = desk_with_bid()
    id = desk.bo.send(Server.posts.add(Ticket { ..port_bid(430), side: :offer, month: june }))
    anas = desk.ana.open_tab("/posts/{id}")
    expect anas.texts(css(".counter small"))
      == ["No freight for Santos → Sorriso, so the two won't be flagged."]
    anas.click(bid_button)
    expect anas.value("Price") == "105.0000"
      and preview_verdicts(anas) == ["No freight for Santos → Sorriso"]
    anas.click("Cancel")

    desk.head.send(Server.freight.add(from_port, reais_a_sack(10)))
    expect becomes_true(3s, () => anas.count(css(".counter small")) == 0)
    anas.click(bid_button)
    expect anas.value("Price") == "139.0000" and preview_verdicts(anas) == ["Meets exactly"]
  })
}

test "the button goes when the post expires, and a ticket gets its 4 hours from the press" {
  set_time_limit(2m)
  play(() => {
    desk = desk_with_bid()
    brief = Ticket { ..inland_offer(105), expires_at: Clock.now() + 3m }
    bos = desk.bo.open_tab("/posts/{desk.ana.send(Server.posts.add(brief))}")
    wait(2m)
    bos.click(bid_button)
    expect bos.value("Expires") == "2027-03-01T13:02"
    bos.click("Cancel")
    wait(1m)
    expect becomes_true(3s, () => not has_button(bos))
  })
}

test "a double click on the button posts nothing" {
  play(() => {
    desk = desk_with_bid()
    bo_on_offer(desk).double_click(bid_button)
    wait(1s)
    expect live_posts(desk) == [bos_bid, anas_offer]
  })
}

// The ticket opens with the focus in its price, where Enter posts it.
test "holding Enter on the button posts nothing, and a second press posts" {
  play(() => {
    desk = desk_with_bid()
    bos = bo_on_offer(desk)
    bos.focus(bid_button)
    bos.key_down("enter")
    for _ in 0..3 {
      wait(500ms)
      bos.key_repeat("enter")
    }

    bos.key_up("enter")
    expect live_posts(desk) == [bos_bid, anas_offer] and bos.is_focused("Price")
    bos.press("enter")
    expect live_posts(desk).size == 3
  })
}

test "a trader in Brazil posts the figures that their fields showed" {
  play(() => {
    (desk, tab) = (desk_with_bid(), open_blank_tab())
    tab.set_language("pt-BR")
    tab.set_time_zone("America/Sao_Paulo")
    tab.visit("/posts/{desk.offer_id}")
    sign_in_by_form(tab, "Bo", "a-password")
    tab.click(bid_button)
    expect ticket_values(tab)
      == ["430.0000", "usd", "ton", "2027-05", "Santos", "1800", "2027-03-01T10:00", ""]
    tab.click("Post the bid")
    posted = desk.ana.send(Server.board.current())?.books[0].bids[0]
    expires_at = time.parse("2027-03-01T13:00:00Z") else panic("that's a time")
    expect posted?.author == "Bo"
      and posted?.ticket == Ticket { ..port_bid(430), tons: 1800, expires_at }
  })
}

test "a ticket that's left open isn't posted by whoever signs in next in that browser" {
  play(() => {
    (desk, tab) = (desk_with_bid(), open_blank_tab())
    tab.visit("/posts/{desk.offer_id}")
    sign_in_by_form(tab, "Bo", "a-password")
    tab.click(bid_button)

    other = open_tab("/account")
    other.click("Sign out")
    sign_in_by_form(other, "Ana", "a-password")
    if tab.is_visible("Post the bid") { tab.click("Post the bid") }
    wait(5s)
    expect live_posts(desk) == [bos_bid, anas_offer]
  })
}
