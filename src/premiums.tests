import tasks
import test_tabs { BrowserTab, css }
import server/scenarios { becomes_true, wait }
import ../share/terms { Route }
import ../share/ticket { Ticket }
import ./freight
import ./main { play, wait_until }
import ./posts
import ./testing/desks { desk_with_two_months, open_desk }
import ./testing/page { all_gaps, bids, cards, offers, pair_gaps, preview_verdicts }
import ./testing/samples {
  dollars_a_ton, inland_offer, july, june, may, port_bid, reais_a_ton, to_port,
}
import ./testing/saves { premium_edit, saved_premiums, set_fallback, set_premiums, set_rate }
import ./testing/users { invited, signed_in }

with scenarios

fn month_rates(tab: BrowserTab) -> List<Text> { tab.texts(css(".month-rates span")) }

test "a premium restates its own month with no click, and spot moves every month" with test_tabs {
  play(() => {
    desk = desk_with_two_months()
    (anas, bos) = (desk.ana.open_tab("/"), desk.bo.open_tab("/"))
    expect offers(bos) == ["US$ 430.00", "US$ 430.00"] and cards(bos).is_empty()

    set_premiums(desk.head, :brl, [(may, 0.25)])
    wait(1s)
    expect offers(bos) == ["US$ 409.52", "US$ 430.00"] and cards(bos) == ["Meets by US$ 10.48/ton"]
    expect bids(anas) == ["R$ 108.30", "R$ 102.00"] and cards(anas) == ["Meets by R$ 3.30/sack"]
    expect month_rates(bos) == ["USD/BRL 5.25 (spot + 0.25)", "USD/BRL 5 (spot)"]
    expect bos.texts(css(".ticker span")) == ["Spot USD/BRL 5 updated now"]

    set_rate(desk.head, :brl, 5.1)
    wait(1s)
    expect offers(bos) == ["US$ 401.87", "US$ 421.57"]
    expect bos.texts(css(".book:has(.flag, .pair) h2")) == ["May 2027"]
  })
}

test "a preview uses its ticket's month, and two premiums cross through the dollar" with test_tabs {
  play(() => {
    desk = desk_with_two_months()
    set_premiums(desk.head, :brl, [(may, 0.25)])
    tab = desk.bo.open_tab("/")
    tab.click("Post a bid")
    tab.type("Price", "415")
    tab.type("Month", "May 2027")
    expect preview_verdicts(tab) == ["Meets by US$ 5.48/ton"]
    tab.type("Month", "June 2027")
    expect preview_verdicts(tab) == ["Short by US$ 15.00/ton"]
    tab.click("Cancel")

    set_rate(desk.head, :eur, 0.9)
    set_premiums(desk.head, :eur, [(may, -0.02)])
    tab.type("Your currency", "EUR")
    expect becomes_true(1s, () => offers(tab) == ["€ 360.38", "€ 387.00"])
    expect month_rates(tab) == [
      "USD/BRL 5.25 (spot + 0.25)",
      "USD/EUR 0.88 (spot − 0.02)",
      "USD/BRL 5 (spot)",
      "USD/EUR 0.9 (spot)",
    ]

    tab.click(css(".book:first-child .offer .row-link"))
    expect tab.texts(css(".line, .source"))[2..6] == [
      "From BRL to USD ÷ 5.25 US$ 333.333333…/ton",
      "The rate for May 2027 is spot 5 + 0.25 = 5.25",
      "From USD to EUR × 0.88 € 293.333333…/ton",
      "The rate for May 2027 is spot 0.9 − 0.02 = 0.88",
    ]
  })
}

test "a save that would leave a month with no rate above 0 is refused whole" with test_tabs {
  play(() => {
    desk = desk_with_two_months()
    refusal = "That would put the BRL rate for June 2027 at or below 0."
    expect set_premiums(desk.head, :brl, [(july, -6), (may, 0.25), (june, -5)]) fails e
      and e.message == refusal
    expect offers(desk.bo.open_tab("/")) == ["US$ 430.00", "US$ 430.00"]

    set_premiums(desk.head, :brl, [(june, -0.1)])
    expect set_rate(desk.head, :brl, 0.1) fails e and e.message == refusal
    expect offers(desk.bo.open_tab("/")) == ["US$ 430.00", "US$ 438.78"]
  })
}

test "a month's rate may be 1,000,000 and no more, however large a premium was saved with no spot" {
  play(() => {
    (head, refusal) = (open_desk(), "That would put the BRL rate for May 2027 above 1,000,000.")
    set_premiums(head, :brl, [(may, 999_995)])
    expect set_premiums(head, :brl, [(may, 999_995.000001)]) fails e and e.message == refusal
    expect set_rate(head, :brl, 5.000001) fails e and e.message == refusal

    set_rate(head, :brl, none)
    set_premiums(head, :brl, [(may, Millionths.units(Int.max_value()))])
    expect set_rate(head, :brl, 5) fails e and e.message == refusal
  })
}

test "only a head can set a premium, and only for a month that can be posted for" {
  play(() => {
    desk = desk_with_two_months()
    expect set_premiums(desk.head, :brl, [(YearMonth { year: 2027, month: 1 }, 0.1)]) fails e
      and e.message == "January 2027 is over."
    expect set_premiums(desk.head, :brl, [(YearMonth { year: 2029, month: 3 }, 0.1)]) fails e
      and e.message == "March 2029 is more than 24 months away."
    expect set_premiums(desk.head, :usd, [(may, 0.1)]) fails e and e.kind is :invalid
    expect set_premiums(desk.ana, :brl, [(may, 0.1)]) fails e and e.kind is :forbidden
    expect saved_premiums(desk.ana).is_empty()

    (first, last) = (YearMonth { year: 2027, month: 2 }, YearMonth { year: 2029, month: 2 })
    set_premiums(desk.head, :brl, [(first, 0), (last, 0.123456)])
    expect saved_premiums(desk.ana) == [(first, 0), (last, 0.123456)]
  })
}

test "of the heads who save from the same screen at once, only one is heard" {
  play(() => {
    heads = [open_desk(), invited("Cy", :head), invited("Di", :head)]
    (seen, months) = (heads[0].send(Server.premiums.form_for(:brl)), [may, june, july])
    replies = tasks.map_index(3, turn => {
      heads[turn].post_call(Server.premiums.set(:brl, premium_edit(seen, [(months[turn], 0.25)])))
    })

    heard = replies.find_where(reply => reply.status() == 200) else panic("none was saved")
    expect replies.count(reply => reply.contains("changed_elsewhere")) == 2
    expect saved_premiums(heads[0]) == [(months[heard], 0.25)]
  })
}

test "a premium holds spot back until its month has ended in every time zone" {
  play(() => {
    set_premiums(open_desk(), :brl, [(may, -4), (june, 0.3)])
    wait_until("2027-06-01T11:59:00Z")
    head = signed_in("admin")
    expect set_rate(head, :brl, 3) fails e and e.message.contains("May 2027")

    wait(1m)
    expect saved_premiums(head) == [(june, 0.3)]
    set_rate(head, :brl, 3)
  })
}

// ## Months that have no rate

const no_june_rate = "No BRL exchange rate for June 2027"

test "a month that may not use spot lacks a figure, until it has a premium" with test_tabs {
  play(() => {
    desk = desk_with_two_months()
    set_premiums(desk.head, :brl, [(may, 0.25)])
    expect set_fallback(desk.ana, :brl, :no_rate) fails e and e.kind is :forbidden
    set_fallback(desk.head, :brl, :no_rate)
    (anas, bos, heads) =
      (desk.ana.open_tab("/"), desk.bo.open_tab("/"), desk.head.open_tab("/rates"))
    expect offers(bos) == ["US$ 409.52", "Unconverted"] and bids(bos)[1] == "US$ 420.00"
    expect bids(anas) == ["R$ 108.30", "Unconverted"] and offers(anas)[1] == "R$ 105.00"
    expect cards(bos) == ["Meets by US$ 10.48/ton"] and cards(anas) == ["Meets by R$ 3.30/sack"]
    for tab in [anas, bos] {
      expect tab.texts(css("td:has(.price) small")) == [no_june_rate]
    }

    expect all_gaps(heads) == ["{no_june_rate}, for 2 posts"]
    expect month_rates(bos) == ["USD/BRL 5.25 (spot + 0.25)", no_june_rate]

    set_premiums(desk.head, :brl, [(june, 0)])
    wait(3s)
    expect offers(bos) == ["US$ 409.52", "US$ 430.00"] and all_gaps(heads).is_empty()
    expect month_rates(bos)[1] == "USD/BRL 5 (spot + 0)"

    set_rate(desk.head, :brl, none)
    wait(3s)
    expect all_gaps(heads) == ["No BRL exchange rate, for 4 posts"] and cards(bos).is_empty()
    expect month_rates(bos).is_empty()

    set_rate(desk.head, :brl, 5)
    wait(1s)
    expect cards(bos) == ["Meets by US$ 10.48/ton"]
  })
}

test "a month's cards and marks go by whether that month has a rate" with test_tabs {
  play(() => {
    desk = desk_with_two_months()
    set_premiums(desk.head, :brl, [(may, 0.25)])
    set_fallback(desk.head, :brl, :no_rate)
    _ = desk.ana.send(Server.posts.add(Ticket { ..inland_offer(110), side: :bid, month: june }))
    _ = desk.bo.send(Server.posts.add(Ticket { ..port_bid(419), side: :offer, month: june }))
    tab = desk.bo.open_tab("/")
    tab.click(css("[role=tab] strong", text: "June 2027"))
    expect cards(tab) == ["Meets by US$ 1.00/ton", "Meets by R$ 5.00/sack"]
    expect tab.count(css(".not-compared")) == 0

    set_premiums(desk.head, :brl, [(june, 0)])
    wait(1s)
    expect cards(tab) == ["Meets by US$ 16.67/ton", "Meets by US$ 1.00/ton"]
    expect tab.texts(css("tr:has(.not-compared) .posted")) == ["R$ 110.00/sack", "US$ 419.00/ton"]
    expect tab.texts(css(".not-compared"))
      == List<Text>.filled(2, "Not compared: No freight for Santos → Sorriso")
  })
}

test "the head's list counts each month that has no rate separately" with test_tabs {
  play(() => {
    desk = desk_with_two_months()
    set_fallback(desk.head, :brl, :no_rate)
    _ = desk.bo.send(Server.posts.add(Ticket { ..port_bid(421), month: june }))
    expect all_gaps(desk.head.open_tab("/rates"))
      == ["{no_june_rate}, for 3 posts", "No BRL exchange rate for May 2027, for 2 posts"]
  })
}

// Ana reads both posts in reais, but the haul between them is in dollars.
test "the head's list of pairs counts each month that has no rate separately" with test_tabs {
  play(() => {
    desk = desk_with_two_months()
    set_fallback(desk.head, :brl, :no_rate)
    desk.head.send(
      Server.freight.add(Route { ..to_port, destination: "Rio Verde" }, reais_a_ton(100))
    )
    desk.head.send(Server.freight.add(Route { ..to_port, origin: "Rio Verde" }, dollars_a_ton(50)))
    for month in [may, june] {
      for said in [
        Ticket { ..inland_offer(100), place: "Rio Verde", month },
        Ticket { ..inland_offer(130), side: :bid, place: "Santos", month },
      ] {
        _ = desk.ana.send(Server.posts.add(said))
      }
    }

    expect pair_gaps(desk.head.open_tab("/rates"))
      == ["{no_june_rate}, for 1 pair", "No BRL exchange rate for May 2027, for 1 pair"]
  })
}

test "an ended post's sheet loses its month's premium once that month is over" with test_tabs {
  fallback = each(Fallback.all)
  play(() => {
    desk = desk_with_two_months()
    set_premiums(desk.head, :brl, [(may, 0.25)])
    set_fallback(desk.head, :brl, fallback)
    address = "/posts/{desk.head.send(Server.posts.add(inland_offer(105)))}"
    wait_until("2027-06-01T11:59:00Z")
    tab = signed_in("admin").open_tab(address)
    expect tab.texts(css(".headline p")) == ["US$ 409.52 per ton at Santos"]

    wait(65s)
    expect tab.texts(css(".headline p"))[0] == match fallback {
      :use_spot => "US$ 430.00 per ton at Santos"
      :no_rate => "Unconverted No BRL exchange rate for May 2027. That month is over."
    }
  })
}

// ## On Rates

// Opens the list of BRL's months, and returns its cells.
fn listed_months(tab: BrowserTab) -> List<Text> {
  tab.click(css("#premiums .month-summary button"))
  cells = tab.texts(css("dialog td"))
  tab.click("Close")
  cells
}

test "a head's form saves all of its months or none, and a trader reads them" with test_tabs {
  play(() => {
    desk = desk_with_two_months()
    (tab, anas) = (desk.head.open_tab("/rates"), desk.ana.open_tab("/rates"))
    tab.click("Set months for BRL")
    months = tab.texts(css(".month-fields label"))
    expect months.size == 25 and months[0] == "February 2027" and months[24] == "February 2029"

    for (month, premium) in [("May 2027", "+0.25"), ("June 2027", "-5"), ("July 2027", "-6")] {
      tab.type(month, premium)
    }

    expect tab.texts(css(".outcome"))[2..5] == ["5 (spot)", "5.25", "Out of range"]
    tab.type("Months with no premium", "Have no rate")
    expect tab.texts(css(".outcome"))[2] == "No rate"
    tab.click("Save")
    expect tab.is_visible("That would put the BRL rate for June 2027 at or below 0.")
    wait(3s)
    expect anas.count(css(".month-summary")) == 0 and anas.texts(css(".fallback"))[0] == "Use spot"

    tab.type("June 2027", "-0.1")
    tab.type("July 2027", "0.0000001")
    tab.click("Save")
    expect tab.count(css(".field-error")) == 1
    tab.type("July 2027", "0")
    tab.click("Save")
    wait(5m)
    expect anas.texts(css(".month-summary > *")) == ["May 2027 + 0.25", "June 2027 − 0.1", "1 more"]
    expect anas.texts(css(".fallback"))[..2] == ["Have no rate", "Use spot"]
    expect not anas.is_visible("Set months for BRL")

    tab.click("Set months for BRL")
    tab.type("May 2027", "")
    tab.type("July 2027", "0.5")
    tab.click("Save")
    wait(3s)
    expect listed_months(anas)
      == ["June 2027", "− 0.1", "4.9", "5 minutes ago", "July 2027", "+ 0.5", "5.5", "now"]

    set_rate(desk.head, :brl, none)
    wait(3s)
    expect listed_months(anas)[..3] == ["June 2027", "− 0.1", "No rate"]
  })
}

test "a form that was open while another head saved stops once, and keeps their figure"
    with test_tabs {
  play(() => {
    (head, cy) = (open_desk(), invited("Cy", :head))
    tab = head.open_tab("/rates")
    tab.click("Set months for BRL")
    tab.type("May 2027", "0.25")
    set_premiums(cy, :brl, [(june, 0.3)])
    wait(each(0s, 3s))
    tab.click("Save")
    expect saved_premiums(cy) == [(june, 0.3)] and tab.value("June 2027") == "0.300000"
    wait(1s)
    tab.click("Save")
    expect saved_premiums(cy) == [(may, 0.25), (june, 0.3)]
  })
}

test "a form that's open as a month ends still saves each figure under its own month"
    with test_tabs {
  play(() => {
    set_premiums(open_desk(), :brl, [(YearMonth { year: 2027, month: 3 }, 0.1)])
    wait_until("2027-04-01T11:59:00Z")
    head = signed_in("admin")
    tab = head.open_tab("/rates")
    tab.click("Set months for BRL")
    tab.type("May 2027", "0.25")
    wait(2m)
    expect tab.texts(css(".month-fields label"))[0] == "April 2027"
    tab.click("Save")
    expect saved_premiums(head).is_empty()
    wait(1s)
    tab.click("Save")
    expect saved_premiums(head) == [(may, 0.25)]
  })
}
