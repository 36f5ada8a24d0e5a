// Fitting a phone, whatever the desk has called things.
import calls { Edit }
import test_tabs { BrowserTab, css }
import server/scenarios { TestClient }
import ../share/money { Quote }
import ../share/terms { Name, Route, Terms }
import ../share/ticket { Ticket }
import ./account { UserName }
import ./catalog
import ./freight
import ./main { play }
import ./posts
import ./reading
import ./sample_desk { PortDesk, inland_offer, port_desk, reais_a_ton, to_port }

with scenarios, test_tabs

fn is_within(tab: BrowserTab, selector: Str, width: Int) -> Bool {
  tab.count(css(selector)) == 0
    or tab.bounding_boxes(css(selector)).all(box => box.x >= 0 and box.x + box.width <= F64(width))
}

test "a port with a long name doesn't widen the board of someone who reads elsewhere" {
  play(() => {
    desk = port_desk()
    desk.head.send(Server.catalog.add_place("São Francisco do Sul"))
    tab = desk.bo.open_tab("/")
    tab.resize(390, 844)
    expect not tab.overflows_horizontally(css("html"))
    expect tab.count(css(".terms-picker select")) == 3 and is_within(tab, "select, nav a", 390)
    expect tab.bounding_boxes(css("nav a")).all(box => box.y + box.height <= 844)
  })
}

// Ana takes this name, and offers in this unit at this place. Bo reads in both.
fn desk_with_names(place: Name, unit: Name, person: UserName) -> PortDesk {
  desk = port_desk()
  desk.head.send(Server.catalog.add_place(place))
  desk.head.send(Server.catalog.add_unit(unit, 60))
  desk.head.send(Server.freight.add(Route { ..to_port, origin: place }, reais_a_ton(400)))
  _ = desk.ana.send(Server.account.rename(Edit<UserName>.of("Ana", person)))
  desk.bo.send(Server.reading.choose(Terms { currency: :usd, unit, place }))
  price = Quote { amount: 105, currency: :brl, unit }
  offer_id = desk.ana.send(Server.posts.add(Ticket { ..inland_offer(105), place, price }))
  PortDesk { ..desk, offer_id }
}

fn phone(client: TestClient, address: Str) -> BrowserTab {
  tab = client.open_tab(address)
  tab.resize(320, 568)
  tab
}

test "the longest names, with no spaces, fit the narrowest phone" {
  set_time_limit(2m)
  play(() => {
    desk = desk_with_names("p".repeat(40), "u".repeat(40), "a".repeat(100))
    for (client, address) in [
      (desk.bo, "/"),
      (desk.ana, "/mine"),
      (desk.head, "/rates"),
      (desk.head, "/people"),
    ] {
      tab = phone(client, address)
      expect not tab.overflows_horizontally(css("html"))
      expect is_within(tab, ".price, .posted, td strong", 320)
    }

    tab = phone(desk.bo, "/posts/{desk.offer_id}")
    expect tab.texts(css(".headline strong")) == ["US$ 21.00"]
    expect is_within(tab, "dialog, dialog b, dialog strong, dialog dd", 320)
    tab.click("Bid at this price")
    expect is_within(tab, ".ticket, .ticket :is(input, select, strong, .party)", 320)
    expect not tab.overflows_horizontally(css("dialog"))
  })
}
