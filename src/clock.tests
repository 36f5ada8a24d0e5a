// A device whose clock is wrong.
import test_tabs { BrowserTab, css, open_blank_tab }
import time
import server/scenarios { TestHost, becomes_true, host, main_host, wait }
import ./board
import ./freight
import ./main { play }
import ./testing/desks { Desk, desk_with_offer }
import ./testing/page { bids }
import ./testing/samples { from_port, may, reais_a_ton }
import ./testing/saves { set_costs, set_premiums }
import ./testing/users { sign_in_by_form }

with scenarios, test_tabs

// The tabs are on a device that's this far ahead of the server.
fn play_on_device(error: Duration, scene: fn(Desk, TestHost)) {
  play(() => {
    (desk, device) = (desk_with_offer(), host("device"))
    device.move_clock(error)
    device.run_function(() => scene(desk, device))
  })
}

fn expiries(tab: BrowserTab, side: Str) -> List<Text> { tab.texts(css(".{side} .trader + small")) }

test "15 minutes are 15 minutes on a device that's 3 hours fast or 5 hours slow" {
  set_time_limit(2m)
  play_on_device(each(3h, -5h), (desk, _) => {
    (anas, bos) = (desk.ana.open_tab("/"), desk.bo.open_tab("/"))
    expect expiries(bos, "offer") == ["Expires in 23 hours"]

    bos.click(css(".offer .row-link"))
    bos.click("Bid at this price")
    expect bos.value("Expires") == "2027-03-01T13:00"
    bos.click("15 min")
    expect bos.value("Expires") == "2027-03-01T09:15"
    bos.click("Post the bid")
    bos.click("Close")
    wait(1s)
    for tab in [anas, bos] { expect expiries(tab, "bid") == ["Expires in 14 minutes"] }

    wait(9m)
    for tab in [anas, bos] { expect expiries(tab, "bid") == ["Expires in 5 minutes"] }
    wait(8m)
    for tab in [anas, bos] { expect bids(tab).is_empty() }
  })
}

test "every figure's age goes by the server's clock, and goes on in an outage" {
  set_time_limit(2m)
  play_on_device(each(3h, -5h), (desk, _) => {
    main_host().run_function(() => {
      desk.head.send(Server.freight.add(from_port, reais_a_ton(250)))
      set_costs(desk.head, [(may, reais_a_ton(450))])
      set_premiums(desk.head, :brl, [(may, 0.25)])
    })

    tab = desk.bo.open_tab("/")
    wait(90s)
    expect tab.texts(css(".ticker time")) == ["1 minute ago"]
    tab.click("Rates")
    for list in ["Details: BRL premiums", "Details: Sorriso → Santos by month"] {
      tab.click(list)
      expect tab.texts(css("time")) == List<Text>.filled(4, "1 minute ago")
      tab.click("Close")
    }

    tab.set_network(:offline)
    wait(4m)
    expect tab.texts(css("time")) == List<Text>.filled(3, "5 minutes ago")
  })
}

test "setting the device's clock under an open page changes nothing, even offline" {
  play_on_device(0s, (desk, device) => {
    tab = desk.bo.open_tab("/")
    tab.set_network(each(:ok, :offline), optional: true)
    device.move_clock(each(3h, -5h, 24h * 400))
    tab.click("Post a bid")
    expect tab.value("Expires") == "2027-03-01T13:00"
    expect tab.texts(css(".ticket option"))[10] == "February 2027"
    wait(1m)
    for (button, expiry) in [
      ("15 min", "2027-03-01T09:16"),
      ("1 hour", "2027-03-01T10:01"),
      ("4 hours", "2027-03-01T13:01"),
      ("1 day", "2027-03-02T09:01"),
      ("1 week", "2027-03-08T09:01"),
    ] {
      tab.click(button)
      expect tab.value("Expires") == expiry
    }

    expect expiries(tab, "offer") == ["Expires in 23 hours"]
  })
}

test "a ticket that's begun as a device wakes is put right, unless its time was typed" {
  play_on_device(3h, (desk, device) => {
    tab = desk.bo.open_tab("/")
    tab.set_network(:offline)

    // While it sleeps, the date moves on, and its count of the time that has passed doesn't.
    for machine in [main_host(), device] { machine.move_clock(2h) }
    tab.click("Post a bid")
    (button, typed, expiry) = each(
      ("", "", "2027-03-01T15:00"),
      ("15 min", "", "2027-03-01T11:15"),
      ("15 min", "2027-03-01T12:30", "2027-03-01T12:30"),
    )
    if not button.is_empty() { tab.click(button) }
    if not typed.is_empty() { tab.type("Expires", typed) }
    wait(1m)
    tab.set_network(:ok)
    expect becomes_true(15s, () => expiries(tab, "offer") == ["Expires in 21 hours"])
    expect tab.value("Expires") == expiry
  })
}

test "a time that's typed is in the device's zone, whatever its clock says" {
  play_on_device(each(3h, -5h), (desk, _) => {
    tab = open_blank_tab()
    tab.set_time_zone("America/Sao_Paulo")
    tab.visit("/posts/{desk.offer_id}")
    sign_in_by_form(tab, "Bo", "a-password")
    tab.click("Bid at this price")
    expect tab.value("Expires") == "2027-03-01T10:00"
    tab.type("Expires", "2027-03-01T06:30")
    tab.click("Post the bid")
    shown = main_host().run_function(() => desk.ana.send(Server.board.current()))
    expect shown?.books[0].bids[0].ticket.expires_at == time.parse("2027-03-01T09:30:00Z")
  })
}
