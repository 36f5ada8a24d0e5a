// A device whose clock is wrong.
import test_tabs { BrowserTab, css }
import server/scenarios { TestHost, host, wait }
import ./forward_desk { bids }
import ./main { play }
import ./sample_desk { PortDesk, port_desk }

with scenarios, test_tabs

// It's just past 09:00 UTC on 2 March by the server. The tabs are on a device that's this far
// ahead.
fn play_on_device(error: Duration, scene: fn(PortDesk, TestHost)) {
  play(() => {
    wait(24h)
    (desk, device) = (port_desk(), host("device"))
    device.move_clock(error)
    device.run_function(() => scene(desk, device))
  })
}

fn expiries(tab: BrowserTab, side: Str) -> List<Text> { tab.texts(css(".{side} .trader + small")) }

test "15 minutes are 15 minutes on a device that's 3 hours fast or 5 hours slow" {
  set_time_limit(2m)
  play_on_device(each(3h, -5h), (desk, _) => {
    (anas, bos) = (desk.ana.open_tab("/"), desk.bo.open_tab("/"))
    expect expiries(bos, "offer") == ["Expires in 23 hours"]

    bos.click(css(".offer .row-link"))
    bos.click("Bid at this price")
    expect bos.value("Expires") == "2027-03-02T13:00"
    bos.click("15 min")
    expect bos.value("Expires") == "2027-03-02T09:15"
    bos.click("Post the bid")
    bos.click("Close")
    wait(1s)
    for tab in [anas, bos] { expect expiries(tab, "bid") == ["Expires in 14 minutes"] }

    wait(9m)
    for tab in [anas, bos] { expect expiries(tab, "bid") == ["Expires in 5 minutes"] }
    wait(8m)
    for tab in [anas, bos] { expect bids(tab).is_empty() }
  })
}
