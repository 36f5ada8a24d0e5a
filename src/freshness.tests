import test_tabs { BrowserTab, css }
import server/scenarios { becomes_true, kill, start, wait }
import ../share/ticket { Ticket }
import ./main { play }
import ./posts
import ./testing/desks { desk_with_offer, desk_with_two_months }
import ./testing/samples { at_port, port_bid }

with scenarios, test_tabs

const notice = "Out of date. Flags are hidden until the connection is back."

fn has_notice(tab: BrowserTab) -> Bool { tab.screen().contains(notice) }

// This goes by words too, so that it notices a flag that's drawn in some new way.
fn has_flag(tab: BrowserTab) -> Bool {
  words = tab.screen().lower_ascii()
  tab.count(css(".flag, .pair:not(.unmet)")) > 0
    or ["meet", "short by", "bid less offer"].any(verdict => words.contains(verdict))
    or tab.title().contains("met)")
}

fn dismiss_notices(tab: BrowserTab) {
  button = css("button", text: "Dismiss")
  if tab.count(button) > 0 { tab.click(button) }
}

test "a board that has lost its connection keeps its prices, and no flag, until it's back" {
  set_time_limit(2m)
  play(() => {
    desk = desk_with_offer(ana_reads: at_port)
    _ = desk.bo.send(Server.posts.add(port_bid(435)))
    tab = desk.ana.open_tab("/")
    expect tab.is_visible("Meets by US$ 5.00/ton") and tab.title().starts_with("(1 met)")

    tab.set_network(:offline)
    for time in [1m, 9m] {
      wait(time)
      expect has_notice(tab) and not has_flag(tab) and not tab.screen().contains(" live")
      expect tab.texts(css(".price")) == ["US$ 435.00", "US$ 430.00"]
      dismiss_notices(tab)
    }

    tab.set_network(:ok)
    expect becomes_true(15s, () => not has_notice(tab))
    expect tab.is_visible("Meets by US$ 5.00/ton") and tab.title().starts_with("(1 met)")
    expect tab.texts(css(".month-tabs b"))[..2] == ["1 live", "1 live"]
  })
}

test "a pair's sheet has no verdict in an outage, and a bid that expired meanwhile is gone" {
  set_time_limit(5m)
  play(() => {
    desk = desk_with_offer(ana_reads: at_port)
    _ = desk.bo.send(Server.posts.add(port_bid(435)))
    tab = desk.ana.open_tab("/")
    tab.click(css("a.pair"))
    tab.set_network(:offline)
    for time in [1m, 119m] {
      wait(time)
      expect tab.has_text(css("dialog"), notice) and not has_flag(tab)
      dismiss_notices(tab)
    }

    tab.set_network(:ok)
    expect becomes_true(15s, () => not has_notice(tab))
    tab.click("Close")
    expect tab.texts(css(".price")) == ["US$ 430.00"] and not has_flag(tab)
  })
}

test "an empty board promises nothing in an outage, and follows changes again after it" {
  play(() => {
    desk = desk_with_offer(ana_reads: at_port)
    desk.ana.send(Server.posts.withdraw(desk.offer_id))
    tab = desk.ana.open_tab("/")
    kill()
    wait(1m)
    if each(true, false) { dismiss_notices(tab) }
    expect has_notice(tab)
    expect tab.texts(css(".empty"))
      == ["There were no bids or offers when the connection was lost."]

    start([])
    expect becomes_true(15s, () => not has_notice(tab))
    _ = desk.bo.send(Server.posts.add(port_bid(435)))
    expect becomes_true(3s, () => tab.texts(css(".price")) == ["US$ 435.00"])
  })
}

test "My posts says that it's out of date, and calls nothing live, until the connection is back" {
  play(() => {
    tab = desk_with_two_months().ana.open_tab("/mine")
    expect tab.texts(css("td .status")) == ["Live", "Live"] and not tab.is_visible(notice)

    tab.set_network(:offline)
    expect becomes_true(1m, () => tab.is_visible(notice))
    expect tab.texts(css("td .status")) == ["Listed", "Listed"]

    tab.set_network(:ok)
    expect becomes_true(15s, () => not tab.is_visible(notice))
    expect tab.texts(css("td .status")) == ["Live", "Live"]
  })
}

// ## Any outage, on any screen

type Screen = board | post_sheet | pair_sheet | preview | question
type Fault = offline | hidden_and_offline | server_down | save_in_doubt

fn open(tab: BrowserTab, screen: Screen) {
  if screen is :pair_sheet { tab.click(css("a.pair")) }
  if screen is :post_sheet | :preview | :question { tab.click(css(".offer .row-link")) }
  if screen is :preview { tab.click(css("button", text: "Reprice")) }
  if screen is :question { tab.click(css("button", text: "Withdraw")) }
}

fn cause(tab: BrowserTab, screen: Screen, fault: Fault) {
  if fault is :hidden_and_offline { tab.hide() }
  if fault is :save_in_doubt and screen is :board | :preview {
    tab.set_network(:lost_reply(1))
    if screen is :board { tab.type("Your unit", "sack") } else { tab.click("Post the offer") }
  }

  if fault is :server_down { kill() } else { tab.set_network(:offline) }
}

test "no flag shows from when a page is out of date until it has caught up" {
  set_time_limit(5m)
  (screen, fault) = (each(Screen.all), each(Fault.all))
  (is_dismissed, expires_meanwhile) = (each(true, false), each(true, false))
  play(() => {
    desk = desk_with_offer(ana_reads: at_port)
    tab = desk.ana.open_tab("/")

    // This comes while she's watching, so a toast is up when the outage begins.
    expires_at = Clock.now() + if expires_meanwhile { 1m } else { 1h }
    _ = desk.bo.send(Server.posts.add(Ticket { ..port_bid(435), expires_at }))
    wait(2s)
    open(tab, screen)
    expect has_flag(tab) and not has_notice(tab)

    cause(tab, screen, fault)
    expect becomes_true(1m, () => has_notice(tab))
    if is_dismissed { dismiss_notices(tab) }
    for time in [0s, 2s, 10s, 50s] {
      wait(time)
      expect has_notice(tab) and not has_flag(tab)
    }

    if fault is :server_down { start([]) } else { tab.set_network(:ok) }
    expect becomes_true(1m, () => has_flag(tab) or not has_notice(tab))
    expect not has_notice(tab) and has_flag(tab) != expires_meanwhile

    // A second outage may come so soon that it passes for the one whose notice was dismissed.
    kill()
    expect becomes_true(1m, () => has_notice(tab)) and not has_flag(tab)
    start([])
  })
}
