import tasks
import test_tabs { css }
import server/scenarios { kill, start, wait }
import ../share/ticket { Ticket }
import ./main { play, wait_until }
import ./posts
import ./testing/desks { desk_with_offer, desk_with_two_months, open_desk }
import ./testing/page { cards, offers, values }
import ./testing/samples {
  dollars_a_ton, from_port, inland_offer, june, may, port_bid, reais_a_sack, reais_a_ton, to_port,
}
import ./testing/saves {
  cost_edit, port_form, saved_costs, set_costs, set_premiums, set_usual_cost, usual_edit,
}
import ./testing/users { invited, signed_in }

with scenarios

test "a head prices, reprices and removes a route" with test_tabs {
  play(() => {
    tab = open_desk().open_tab("/rates")
    tab.click("Add a route")
    tab.type("Origin", "Rio Verde")
    tab.type("Destination", "Rio Verde")
    tab.type("Freight cost", "17.25")
    tab.type("Per", "sack")
    tab.click("Save")
    expect tab.is_visible("Choose two different places.")
    tab.type("Destination", "Santos")
    tab.click("Save")

    tab.click("Set Sorriso → Santos")
    tab.type("Freight cost", "81.5")
    tab.type("Currency", "USD")
    tab.click("Save")
    expect tab.texts(css("#freight td strong")) == ["R$ 17.25/sack", "US$ 81.50/ton"]

    tab.click("Remove Rio Verde → Santos")
    tab.click("Remove")
    expect tab.texts(css("#freight td strong")) == ["US$ 81.50/ton"]
  })
}

test "a trader can't change a route" {
  play(() => {
    (_, ann) = (open_desk(), invited("ann"))
    (back, change) = (
      Route { origin: "Santos", destination: "Sorriso" },
      usual_edit(reais_a_ton(400), reais_a_ton(1)),
    )
    seen = Seen.of(ann.send(Server.freight.list())[0])
    expect ann.send(Server.freight.add(back, reais_a_ton(1))) fails e and e.kind is :forbidden
    expect ann.send(Server.freight.set_cost(to_port, change)) fails e and e.kind is :forbidden
    expect ann.send(Server.freight.remove(seen)) fails e and e.kind is :forbidden
  })
}

test "a screen that's out of date can't replace or remove a newer cost" {
  play(() => {
    head = open_desk()
    seen = copy head.send(Server.freight.list())[0]
    _ = head.send(Server.freight.set_cost(to_port, usual_edit(seen.cost, dollars_a_ton(90))))
    late_edit = Server.freight.set_cost(to_port, usual_edit(seen.cost, reais_a_ton(410)))
    expect head.send(late_edit) fails e and e.code == "changed_elsewhere"
    expect head.send(Server.freight.remove(Seen.of(seen))) fails e and e.code == "changed_elsewhere"
    expect head.send(Server.freight.add(to_port, reais_a_ton(410))) fails e
      and e.message == "Sorriso → Santos already has a freight cost."
  })
}

test "a route only names what the desk has, and keeps that from being removed" {
  play(() => {
    head = open_desk()
    expect head.send(Server.catalog.remove_unit("ton")) fails e
      and e.message.contains("A freight cost")
    for place in ["Sorriso", "Santos"] {
      expect head.send(Server.catalog.remove_place(place)) fails e and e.message.contains("A route")
    }

    route = Route { origin: "Rio Verde", destination: "Santos" }
    head.send(Server.catalog.remove_unit("sack"))
    expect head.send(Server.freight.add(route, reais_a_sack(17))) fails e
      and e.message.contains("that unit")
    head.send(Server.catalog.remove_place("Rio Verde"))
    expect head.send(Server.freight.add(route, reais_a_ton(290))) fails e
      and e.message.contains("that delivery point")
  })
}

// ## Each month's cost

test "a month's cost replaces the usual one at that month's rate, and goes with its route"
    with test_tabs {
  play(() => {
    desk = desk_with_two_months()
    set_premiums(desk.head, :brl, [(may, 0.25)])
    set_costs(desk.head, [(may, reais_a_sack(27.30))])
    tab = desk.bo.open_tab("/")
    expect cards(tab) == ["Meets exactly"] and offers(tab) == ["US$ 420.00", "US$ 430.00"]
    tab.click(css("a.pair"))
    expect tab.texts(css(".line, .source"))[3..] == [
      "The rate for May 2027 is spot 5 + 0.25 = 5.25",
      "The desk's cost for May 2027 R$ 27.30/sack",
      "From sack to ton ÷ 60 kg × 1,000 kg R$ 455.00/ton",
      "From BRL to USD ÷ 5.25 US$ 86.666666…/ton",
      "The rate for May 2027 is spot 5 + 0.25 = 5.25",
      "Price plus freight 333.333333… + 86.666666… US$ 420.00/ton",
      "Bid less offer 420.00 − 420.00 US$ 0.00/ton",
    ]
    tab.click("Close")

    set_costs(desk.head, [(may, reais_a_sack(27.3001))])
    wait(1s)
    expect offers(tab)[0] == "US$ 420.00" and tab.count(css(".flag, .pair")) == 0

    set_costs(desk.head, [(may, none), (june, dollars_a_ton(60))])
    wait(1s)
    expect cards(tab) == ["Meets by US$ 10.48/ton", "Meets by US$ 10.00/ton"]

    desk.head.send(Server.freight.remove(Seen.of(desk.head.send(Server.freight.list())[0])))
    desk.head.send(Server.freight.add(to_port, reais_a_ton(400)))
    wait(1s)
    expect offers(tab)[1] == "US$ 430.00"
  })
}

test "a month's cost may be 0, is for one direction, and outlasts a new usual cost" with test_tabs {
  play(() => {
    desk = desk_with_two_months()
    desk.head.send(Server.freight.add(from_port, reais_a_ton(100)))
    _ = desk.bo.send(Server.posts.add(Ticket { ..port_bid(430), side: :offer }))
    set_costs(desk.head, [(may, reais_a_ton(0))])
    set_usual_cost(desk.head, reais_a_ton(500))
    expect offers(desk.bo.open_tab("/")) == ["US$ 350.00", "US$ 430.00", "US$ 450.00"]
    expect offers(desk.ana.open_tab("/")) == ["R$ 105.00", "R$ 135.00", "R$ 105.00"]
  })
}

test "only a head can set a month's cost, and one bad month refuses them all" {
  play(() => {
    (desk, cost) = (desk_with_two_months(), reais_a_ton(450))
    for (month, refused, reason) in [
      (YearMonth { year: 2027, month: 1 }, cost, "January 2027 is over."),
      (YearMonth { year: 2029, month: 3 }, cost, "March 2029 is more than 24 months away."),
      (june, Quote { ..cost, unit: "pint" }, "The desk doesn't have that unit. Choose another."),
    ] {
      expect set_costs(desk.head, [(may, cost), (month, refused)]) fails e and e.message == reason
    }

    expect set_costs(desk.ana, [(may, cost)]) fails e and e.kind is :forbidden
    expect saved_costs(desk.ana).is_empty()
  })
}

test "a month's newer cost isn't replaced or removed by heads who haven't seen it" {
  play(() => {
    heads = [open_desk(), invited("Cy", :head), invited("Di", :head)]
    (form, priced) = (port_form(heads[0]), copy heads[0].send(Server.freight.list())[0])
    costs = [reais_a_ton(410), reais_a_ton(420), reais_a_ton(430)]
    replies = tasks.map_index(3, turn => {
      heads[turn].post_call(Server.freight.set_months(to_port, cost_edit(form, [
        (may, costs[turn]),
      ])))
    })

    heard = replies.find_where(reply => reply.status() == 200) else panic("none was saved")
    expect replies.count(reply => reply.contains("changed_elsewhere")) == 2
    expect heads[0].send(Server.freight.remove(Seen.of(priced))) fails e
      and e.code == "changed_elsewhere"
    expect saved_costs(heads[0]) == [(may, costs[heard])]
  })
}

test "a month's cost outlasts a restart, and holds its unit until the month is over"
    with test_tabs {
  play(() => {
    desk = desk_with_two_months()
    desk.head.send(Server.catalog.add_unit("bag", 50))
    set_premiums(desk.head, :brl, [(may, 0.25), (june, 0.3)])
    set_costs(desk.head, [(may, Quote { amount: 22.75, currency: :brl, unit: "bag" })])
    id = desk.head.send(Server.posts.add(inland_offer(105)))
    kill()
    start([])
    tab = desk.bo.open_tab("/")
    expect cards(tab)[0] == "Meets exactly"
    tab.close()

    wait_until("2027-06-01T11:59:00Z")
    head = signed_in("admin")
    expect head.send(Server.catalog.remove_unit("bag")) fails e
      and e.message == "A freight cost is per bag, so that unit has to stay."
    sheet = head.open_tab("/posts/{id}")
    expect sheet.texts(css(".headline strong")) == ["US$ 420.00"]

    wait(65s)
    expect sheet.texts(css(".headline strong")) == ["US$ 430.00"]
    expect head.open_tab("/rates").texts(css(".month-summary span")) == ["June 2027 + 0.3"]
    expect saved_costs(head).is_empty()
    head.send(Server.catalog.remove_unit("bag"))
  })
}

test "a head sets a route's months in one form, and is told that they go with it" with test_tabs {
  play(() => {
    desk = desk_with_two_months()
    (tab, anas) = (desk.head.open_tab("/rates"), desk.ana.open_tab("/rates"))
    tab.click("Set months for Sorriso → Santos")
    expect tab.count(css(".cost-entry")) == 25
    tab.type("May 2027", "27.30")
    tab.type("Unit for May 2027", "sack")
    tab.type("February 2029", "0")
    tab.click("Save")
    wait(5m)
    expect anas.texts(css("#freight .month-summary span"))
      == ["May 2027 R$ 27.30/sack", "February 2029 R$ 0.00/ton"]
    expect not anas.is_visible("Set months for Sorriso → Santos")

    tab.click("Set months for Sorriso → Santos")
    tab.type("May 2027", "")
    tab.type("June 2027", "60")
    tab.type("Currency for June 2027", "USD")
    tab.click("Save")
    wait(3s)
    anas.click("Details: Sorriso → Santos by month")
    expect anas.texts(css("dialog td"))
      == ["June 2027", "US$ 60.00/ton", "now", "February 2029", "R$ 0.00/ton", "5 minutes ago"]

    tab.click("Remove Sorriso → Santos")
    expect tab.is_visible("This also removes its costs for 2 months.")
    tab.click("Remove")
    expect desk.ana.send(Server.freight.list()).is_empty()
  })
}

test "a month that has a currency but no amount is saved as blank" with test_tabs {
  play(() => {
    desk = desk_with_offer()
    hals = desk.head.open_tab("/rates")
    hals.click("Set months for Sorriso → Santos")
    hals.type("Currency for May 2027", "USD")
    hals.type("June 2027", "27")
    hals.type("Unit for June 2027", "sack")
    hals.click("Save")
    expect hals.texts(css("#freight .month-summary span")) == ["June 2027 R$ 27.00/sack"]
    expect offers(desk.bo.open_tab("/")) == ["US$ 430.00"]

    hals.click("Set months for Sorriso → Santos")
    expect values(hals, ["May 2027", "Currency for May 2027", "Unit for May 2027"])
      == ["", "brl", "ton"]
  })
}

test "a route isn't removed if it was given a month's cost while the head was being asked"
    with test_tabs {
  play(() => {
    (tab, cy) = (open_desk().open_tab("/rates"), invited("Cy", :head))
    tab.click("Remove Sorriso → Santos")
    set_costs(cy, [(may, reais_a_ton(450))])
    wait(each(0s, 3s))
    tab.click("Remove")
    expect saved_costs(cy) == [(may, reais_a_ton(450))]
  })
}
