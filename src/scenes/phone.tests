// Fitting a phone, whatever the desk has called things.
import calls { Edit }
import test_tabs { BrowserTab, css }
import server/scenarios { TestClient, becomes_true }
import ../../share/money { Millionths, Quote }
import ../../share/terms { Name, Route, Terms }
import ../../share/ticket { Ticket }
import ../account { UserName }
import ../board
import ../catalog
import ../freight
import ../main { play }
import ../monthly { open_months }
import ../people
import ../posts
import ../reading
import ../testing/desks { Desk, busy_desk, desk_with_offer, open_desk }
import ../testing/samples { inland_offer, june, may, port_bid, reais_a_ton, to_port }
import ../testing/saves { set_costs, set_premiums, set_rate }
import ../testing/users { invited }

with scenarios, test_tabs

fn is_within(tab: BrowserTab, selector: Str, width: Int) -> Bool {
  tab.count(css(selector)) == 0
    or tab.bounding_boxes(css(selector)).all(box => box.x >= 0 and box.x + box.width <= F64(width))
}

test "every screen of a busy desk fits a phone" {
  set_time_limit(2m)
  play(() => {
    tab = busy_desk().0.open_tab("/")
    tab.resize(390, 800)
    for link in ["Rates", "People", "My posts", "Board"] {
      tab.click(link)
      expect not tab.overflows_horizontally(css("html"))
    }
  })
}

test "Rates and its lists and forms fit a phone with every month filled in" {
  set_time_limit(2m)
  play(() => {
    (head, months) = (open_desk(), open_months(Clock.now()))
    set_costs(head, months.map(month => (month, some(reais_a_ton(1234.5678)))))
    set_premiums(head, :brl, months.map(month => (month, some(Millionths.units(-123_456)))))
    tab = head.open_tab("/rates")
    tab.resize(390, 800)
    expect not tab.overflows_horizontally(css("html"))
      and tab.count(css(".month-summary span")) == 4
    for (button, row) in [
      ("23 more: BRL premiums", css("dialog tbody tr")),
      ("23 more: Sorriso → Santos by month", css("dialog tbody tr")),
      ("Set months for BRL", css(".premium-entry")),
      ("Set months for Sorriso → Santos", css(".cost-entry")),
    ] {
      tab.click(button)
      expect tab.count(row) == 25 and not tab.overflows_horizontally(css(".month-list"))
      tab.press("escape")
    }
  })
}

test "a port with a long name doesn't widen the board of someone who reads elsewhere" {
  play(() => {
    desk = desk_with_offer()
    desk.head.send(Server.catalog.add_place("São Francisco do Sul"))
    tab = desk.bo.open_tab("/")
    tab.resize(390, 844)
    expect not tab.overflows_horizontally(css("html"))
    expect tab.count(css(".terms-picker select")) == 3 and is_within(tab, "select, nav a", 390)
    expect tab.bounding_boxes(css("nav a")).all(box => box.y + box.height <= 844)
  })
}

// Ana takes this name, and offers in this unit at this place. Bo reads in both.
fn desk_with_names(place: Name, unit: Name, person: UserName) -> Desk {
  desk = desk_with_offer()
  desk.head.send(Server.catalog.add_place(place))
  desk.head.send(Server.catalog.add_unit(unit, 60))
  desk.head.send(Server.freight.add(Route { ..to_port, origin: place }, reais_a_ton(400)))
  _ = desk.ana.send(Server.account.rename(Edit<UserName>.of("Ana", person)))
  desk.bo.send(Server.reading.choose(Terms { currency: :usd, unit, place }))
  price = Quote { amount: 105, currency: :brl, unit }
  offer_id = desk.ana.send(Server.posts.add(Ticket { ..inland_offer(105), place, price }))
  Desk { ..desk, offer_id }
}

fn phone(client: TestClient, address: Str) -> BrowserTab {
  tab = client.open_tab(address)
  tab.resize(320, 568)
  tab
}

test "the longest names, with no spaces, fit the narrowest phone" {
  set_time_limit(2m)
  play(() => {
    desk = desk_with_names("p".repeat(40), "u".repeat(40), "a".repeat(100))
    for (client, address) in [
      (desk.bo, "/"),
      (desk.ana, "/mine"),
      (desk.head, "/rates"),
      (desk.head, "/people"),
    ] {
      tab = phone(client, address)
      expect not tab.overflows_horizontally(css("html"))
      expect is_within(tab, ".price, .posted, td strong", 320)
    }

    tab = phone(desk.bo, "/posts/{desk.offer_id}")
    expect tab.texts(css(".headline strong")) == ["US$ 21.00"]
    expect is_within(tab, "dialog, dialog b, dialog strong, dialog dd", 320)
    tab.click("Bid at this price")
    expect is_within(tab, ".ticket, .ticket :is(input, select, strong, .party)", 320)
    expect not tab.overflows_horizontally(css("dialog"))
  })
}

// ## Every screen, sheet and form

// Nothing may spill out of these, be cut off by them, or have to be scrolled to sideways. A table's
// own box stands in for its section, which it's meant to overhang a little.
const containers = [
  "html", "dialog", "section:not(:has(table))", "li", "td", "p", "dd", "h2", "h4", "[role=tab]",
  ".alert", ".toast", ".book-side", ".pair", ".month-list", ":has(> table)",
]

const prices = ".price, .posted, .headline strong, td strong, td b, .party, .pair strong, .line b, dd, .their-cost"

fn check_fit(tab: BrowserTab, width: Int) {
  shown = containers.filter(selector => tab.count(css(selector)) > 0)
  expect shown.filter(selector => tab.overflows_horizontally(css(selector))) == []
  expect is_within(tab, "dialog, .toast, nav a, select, input, {prices}", width)

  // A tab can be scrolled to, and then has to show whole.
  if tab.count(css(".month-tabs")) > 0 {
    strip = tab.bounding_box(css(".month-tabs"))
    expect tab.bounding_boxes(css("[role=tab]")).all(box => box.width <= strip.width)
  }

  // There's room for an amount such as 1234.5678.
  if tab.count(css("[inputmode=decimal]")) > 0 {
    expect tab.bounding_boxes(css("[inputmode=decimal]")).all(box => box.width >= 100)
  }
}

// A name that's as long as the desk allows, which repeats the pattern after a letter of its own.
fn long_name(first: Str, pattern: Str) -> Name {
  Name.of(first + pattern.repeat(39 / pattern.char_count())) else panic("that's 40 characters")
}

fn long_user_name(first: Str, pattern: Str) -> UserName {
  UserName.of(first + pattern.repeat(99 / pattern.char_count())) else panic("that's 100 characters")
}

// The head reads in guaraníes, and has posts that meet, are unconverted and can't be compared.
fn crowded_desk(pattern: Str) -> Desk {
  (place, island, unit) =
    (long_name("P", pattern), long_name("I", pattern), long_name("U", pattern))
  desk = desk_with_names(place, unit, long_user_name("A", pattern))
  head = desk.head
  _ = head.send(Server.account.rename(Edit<UserName>.of("Desk head", long_user_name("H", pattern))))
  head.send(
    Server.people.invite(long_user_name("Z", pattern), "{"z".repeat(60)}@example.com", :head)
  )
  head.send(Server.catalog.add_place(island))
  head.send(Server.catalog.add_unit(long_name("V", pattern), 99_999_999.9999999))
  set_rate(head, :pyg, 999_999.999999)
  set_premiums(head, :pyg, [(june, -123_456.123456)])
  most = Quote { amount: 999_999_999.9999, currency: :pyg, unit }
  set_costs(head, [(may, most), (june, most)])
  head.send(Server.freight.add(Route { origin: place, destination: "Sorriso" }, most))
  head.send(Server.reading.choose(Terms { currency: :pyg, unit, place }))
  bid = Ticket { ..port_bid(1), place, price: Quote { ..most, currency: :usd }, tons: 10_000_000 }
  for ticket in [
    bid,
    Ticket { ..bid, side: :offer, place: "Santos" },
    Ticket { ..bid, place: island },
  ] {
    _ = head.send(Server.posts.add(Ticket { ..ticket, note: "n".repeat(200) }))
  }

  head.send(Server.people.set_disabled(desk.ana_id, true))
  desk
}

fn check_dialog(tab: BrowserTab, width: Int, button: Str) {
  tab.click(button)
  check_fit(tab, width)
  tab.press("escape")
}

test "every screen, sheet and form fits, with any names and the largest prices" {
  set_time_limit(10m)
  (width, pattern) = each((320, "W"), (320, " Wm"), (390, "豆"), (568, "W"), (667, "W"), (780, "W"))
  play(() => {
    desk = crowded_desk(pattern)
    tab = desk.head.open_tab("/")
    tab.resize(width, 568)
    check_fit(tab, width)

    tab.click(css(".pairs li:first-child a"))
    check_fit(tab, width)
    tab.click(css("dialog .party.bid"))
    check_fit(tab, width)
    check_dialog(tab, width, css("button", text: "Withdraw"))
    check_dialog(tab, width, css("button", text: "Reprice"))
    tab.click("Close")
    tab.click(css("tr:has(.badge.price) .row-link"))
    check_fit(tab, width)

    tab.visit("/posts/{desk.offer_id}")
    check_dialog(tab, width, "Bid at this price")
    tab.click("Close")
    for screen in ["My posts", "People", css(".account-link"), "Rates"] {
      tab.click(screen)
      check_fit(tab, width)
    }

    unit = desk.head.send(Server.board.current())?.terms.unit else panic("they have terms")
    place = desk.head.send(Server.board.current())?.terms.place else panic("they have terms")
    for button in [
      "Set the PYG rate", "Add a unit", "Set the size of a {unit}", "Remove {place}",
      "Details: PYG premiums", "Set months for PYG", "Add a route", "Set {place} → Sorriso",
      "Set months for {place} → Sorriso", "Remove {place} → Sorriso",
      "Details: Sorriso → Santos by month",
    ] {
      check_dialog(tab, width, button)
    }

    // A refusal, and another head's change, each quote a name.
    tab.click("Remove {unit}")
    tab.click("Remove")
    check_fit(tab, width)
    tab.click("Set months for Sorriso → Santos")
    tab.type("May 2027", "1")
    set_costs(desk.head, [(may, Quote { amount: 999_999_999, currency: :pyg, unit })])
    tab.click("Save")
    check_fit(tab, width)

    newcomers = invited("cy").open_tab("/")
    newcomers.resize(width, 568)
    check_fit(newcomers, width)

    // The toast comes when Bo's bid is met.
    bos = desk.bo.open_tab("/")
    bos.resize(width, 568)
    price = Quote { amount: 500, currency: :usd, unit }
    _ = desk.bo.send(Server.posts.add(Ticket { ..port_bid(1), place, price }))
    expect becomes_true(3s, () => bos.count(css(".toast")) == 1)
    check_fit(bos, width)
  })
}
