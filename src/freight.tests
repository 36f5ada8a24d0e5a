import test_tabs { css }
import server/scenarios
import ./account { joined }
import ./main { play }
import ./sample_desk { dollars_a_ton, open_desk, reais_a_sack, reais_a_ton, to_port }

with scenarios

test "a head prices, reprices and removes a route" with test_tabs {
  play(() => {
    tab = open_desk().open_tab("/rates")
    tab.click("Add a route")
    tab.type("Origin", "Rio Verde")
    tab.type("Destination", "Rio Verde")
    tab.type("Freight cost", "17.25")
    tab.type("Per", "sack")
    tab.click("Save")
    expect tab.is_visible("Choose two different places.")
    tab.type("Destination", "Santos")
    tab.click("Save")

    tab.click("Set Sorriso → Santos")
    tab.type("Freight cost", "81.5")
    tab.type("Currency", "USD")
    tab.click("Save")
    expect tab.texts(css("#freight td strong")) == ["R$ 17.25/sack", "US$ 81.50/ton"]

    tab.click("Remove Rio Verde → Santos")
    tab.click("Remove")
    expect tab.texts(css("#freight td strong")) == ["US$ 81.50/ton"]
  })
}

test "a trader can't change a route" {
  play(() => {
    (_, ann) = (open_desk(), joined("ann"))
    (back, change) = (
      Route { origin: "Santos", destination: "Sorriso" },
      Edit.of(reais_a_ton(400), reais_a_ton(1)),
    )
    seen = Seen.of(ann.send(Server.freight.list())[0])
    expect ann.send(Server.freight.add(back, reais_a_ton(1))) fails e and e.kind is :forbidden
    expect ann.send(Server.freight.set_cost(to_port, change)) fails e and e.kind is :forbidden
    expect ann.send(Server.freight.remove(seen)) fails e and e.kind is :forbidden
  })
}

test "a screen that's out of date can't replace or remove a newer cost" {
  play(() => {
    head = open_desk()
    seen = copy head.send(Server.freight.list())[0]
    _ = head.send(Server.freight.set_cost(to_port, Edit.of(seen.cost, dollars_a_ton(90))))
    late_edit = Server.freight.set_cost(to_port, Edit.of(seen.cost, reais_a_ton(410)))
    expect head.send(late_edit) fails e and e.code == "changed_elsewhere"
    expect head.send(Server.freight.remove(Seen.of(seen))) fails e and e.code == "changed_elsewhere"
    expect head.send(Server.freight.add(to_port, reais_a_ton(410))) fails e
      and e.message == "Sorriso → Santos already has a freight cost."
  })
}

test "a route only names what the desk has, and keeps that from being removed" {
  play(() => {
    head = open_desk()
    expect head.send(Server.catalog.remove_unit("ton")) fails e
      and e.message.contains("A freight cost")
    for place in ["Sorriso", "Santos"] {
      expect head.send(Server.catalog.remove_place(place)) fails e and e.message.contains("A route")
    }

    route = Route { origin: "Rio Verde", destination: "Santos" }
    head.send(Server.catalog.remove_unit("sack"))
    expect head.send(Server.freight.add(route, reais_a_sack(17))) fails e
      and e.message.contains("that unit")
    head.send(Server.catalog.remove_place("Rio Verde"))
    expect head.send(Server.freight.add(route, reais_a_ton(290))) fails e
      and e.message.contains("that delivery point")
  })
}
