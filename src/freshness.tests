import test_tabs { BrowserTab, css }
import server/scenarios { becomes_true, wait }
import ./main { play }
import ./posts
import ./sample_desk { port_bid, port_desk }

with scenarios, test_tabs

const notice = "Out of date. Flags are hidden until the connection is back."

fn has_notice(tab: BrowserTab) -> Bool { tab.screen().contains(notice) }

// This goes by words too, so that it notices a flag that's drawn in some new way.
fn has_flag(tab: BrowserTab) -> Bool {
  words = tab.screen().lower_ascii()
  tab.count(css(".flag, .pair:not(.unmet)")) > 0
    or ["meet", "short by", "bid less offer"].any(verdict => words.contains(verdict))
    or tab.title().contains("met)")
}

fn dismiss_notices(tab: BrowserTab) {
  button = css("button", text: "Dismiss")
  if tab.count(button) > 0 { tab.click(button) }
}

test "a board that has lost its connection keeps its prices, and no flag, until it's back" {
  set_time_limit(2m)
  play(() => {
    desk = port_desk()
    _ = desk.bo.send(Server.posts.add(port_bid(435)))
    tab = desk.ana.open_tab("/")
    expect tab.is_visible("Meets by US$ 5.00/ton") and tab.title().starts_with("(1 met)")

    tab.set_network(:offline)
    for time in [1m, 9m] {
      wait(time)
      expect has_notice(tab) and not has_flag(tab) and not tab.screen().contains("live")
      expect tab.texts(css(".price")) == ["US$ 435.00", "US$ 430.00"]
      dismiss_notices(tab)
    }

    tab.set_network(:ok)
    expect becomes_true(15s, () => not has_notice(tab))
    expect tab.is_visible("Meets by US$ 5.00/ton") and tab.title().starts_with("(1 met)")
    expect tab.texts(css(".month-tabs b"))[..2] == ["1 live", "1 live"]
  })
}

test "a pair's sheet has no verdict in an outage, and a bid that expired meanwhile is gone" {
  set_time_limit(5m)
  play(() => {
    desk = port_desk()
    _ = desk.bo.send(Server.posts.add(port_bid(435)))
    tab = desk.ana.open_tab("/")
    tab.click(css("a.pair"))
    tab.set_network(:offline)
    for time in [1m, 119m] {
      wait(time)
      expect tab.has_text(css("dialog"), notice) and not has_flag(tab)
      dismiss_notices(tab)
    }

    tab.set_network(:ok)
    expect becomes_true(15s, () => not has_notice(tab))
    tab.click("Close")
    expect tab.texts(css(".price")) == ["US$ 430.00"] and not has_flag(tab)
  })
}
