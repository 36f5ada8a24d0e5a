// test/old_desk has the files that the release before premiums saved, after `desk_with_two_months`.
import test_tabs { css }
import server/scenarios { becomes_true, wait }
import ./main { play_on }
import ./testing/page { bids, offers }
import ./testing/users { signed_in }

with scenarios, test_tabs

const first_log: [u8] = embed "../test/old_desk/state.0"
const second_log: [u8] = embed "../test/old_desk/state.1"
const log_end: [u8] = embed "../test/old_desk/state.end"

fn play_on_old_desk(scene: fn()) {
  files: [(Str, [u8])] = [
    ("data/state.0", first_log),
    ("data/state.1", second_log),
    ("data/state.end", log_end),
  ]
  play_on(files, () => {
    wait(25h)
    scene()
  })
}

test "a desk that the last release saved opens with the same prices, and no flag" {
  play_on_old_desk(() => {
    (anas, bos) = (signed_in("ana").open_tab("/"), signed_in("bo").open_tab("/"))
    expect offers(bos) == ["US$ 430.00", "US$ 430.00"] and bids(bos) == ["US$ 420.00", "US$ 420.00"]
    expect offers(anas) == ["R$ 105.00", "R$ 105.00"] and bids(anas) == ["R$ 102.00", "R$ 102.00"]
    expect anas.count(css(".flag, .pair")) == 0 and bos.count(css(".flag, .pair")) == 0
    anas.click("Rates")
    expect anas.texts(css("#premiums .fallback")) == List<Text>.filled(5, "Use spot")
  })
}

test "My posts says that it's out of date, and calls nothing live, until the connection is back" {
  play_on_old_desk(() => {
    tab = signed_in("ana").open_tab("/mine")
    notice = "Out of date. Flags are hidden until the connection is back."
    expect tab.texts(css("td .status")) == ["Live", "Live"] and not tab.is_visible(notice)

    tab.set_network(:offline)
    expect becomes_true(1m, () => tab.is_visible(notice))
    expect tab.texts(css("td .status")) == ["Listed", "Listed"]

    tab.set_network(:ok)
    expect becomes_true(15s, () => not tab.is_visible(notice))
    expect tab.texts(css("td .status")) == ["Live", "Live"]
  })
}
