import test_tabs { BrowserTab, css }
import server/scenarios { becomes_true }
import ./main { play }
import ./posts
import ./testing/desks { desk_with_offer }
import ./testing/page { cards, offers }
import ./testing/samples { port_bid }
import ./testing/users { invited, signed_in }

with scenarios

test "a head adds, resizes and removes units" with test_tabs {
  play(() => {
    tab = signed_in("admin").open_tab("/rates")
    tab.click("Add sack, ton and bushel")
    tab.click("Add a unit")
    tab.type("Name", "arroba")
    tab.type("Kilograms", "14.688")
    tab.click("Save")
    tab.click("Set the size of a sack")
    tab.type("Kilograms", "50")
    tab.click("Save")
    tab.click("Remove ton")
    tab.click("Remove")
    expect tab.texts(css("#units li > div")) == ["arroba", "bushel", "sack"]
    expect tab.texts(css("#units strong")) == ["14.688 kg", "27.2155422 kg", "50 kg"]
  })
}

test "a head adds and removes places, but can't add one twice" with test_tabs {
  play(() => {
    tab = signed_in("admin").open_tab("/rates")
    for name in [" Paranaguá ", "Santso", "PARANAGUÁ"] {
      tab.type("New delivery point", name)
      tab.click("Add the delivery point")
    }

    expect tab.is_visible("The desk already has Paranaguá.")
    tab.click("Remove Santso")
    tab.click("Remove")
    expect tab.texts(css("#places li > div")) == ["Paranaguá"]
  })
}

test "the usual units don't replace the desk's own" {
  play(() => {
    head = signed_in("admin")
    head.send(Server.catalog.add_unit("Sack", 50))
    head.send(Server.catalog.add_usual_units())
    units = head.send(Server.catalog.list()).units
    expect units.size == 3 and units[0] == Unit { name: "Sack", kilograms: 50 }
  })
}

test "a trader can't change a unit or a place" {
  play(() => {
    ann = invited("ann")
    for call in [
      Server.catalog.add_unit("arroba", 15),
      Server.catalog.add_usual_units(),
      Server.catalog.remove_unit("sack"),
      Server.catalog.add_place("Santos"),
      Server.catalog.remove_place("Santos"),
    ] {
      expect ann.send(call) fails e and e.kind is :forbidden
    }

    resizing = Server.catalog.resize_unit("sack", Edit<Kilograms>.of(60, 50))
    expect ann.send(resizing) fails e and e.kind is :forbidden
  })
}

test "a place that reads the same as another is refused" {
  play(() => {
    head = signed_in("admin")
    head.send(Server.catalog.add_place("Rio Verde"))
    name: Name = each("Rio  Verde", "Rio\u{a0}Verde", "Rio Verde\u{200b}")
    expect head.send(Server.catalog.add_place(name)) fails e and e.kind is :invalid
  })
}

test "a new size for a unit restates an open board, and its flags" with test_tabs {
  play(() => {
    desk = desk_with_offer()
    _ = desk.bo.send(Server.posts.add(port_bid(440)))
    (hals, bos) = (desk.head.open_tab("/rates"), desk.bo.open_tab("/"))
    expect cards(bos) == ["Meets by US$ 10.00/ton"]

    resize_sack(hals, "50")
    expect becomes_true(3s, () => offers(bos) == ["US$ 500.00"]) and cards(bos).is_empty()
    resize_sack(hals, "62.5")
    expect becomes_true(3s, () => offers(bos) == ["US$ 416.00"])
    expect cards(bos) == ["Meets by US$ 24.00/ton"]
  })
}

fn resize_sack(tab: BrowserTab, kilograms: Str) {
  tab.click("Set the size of a sack")
  tab.type("Kilograms", kilograms)
  tab.click("Save")
}
