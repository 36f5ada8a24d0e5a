// Opening a desk that an earlier release saved.
import test_tabs { css }
import server/scenarios
import ../main { play_on_saved }
import ../testing/page { bids, offers }
import ../testing/users { signed_in }

with scenarios, test_tabs

// The release before premiums saved this, after `desk_with_two_months` on 2 March.
const old_desk = embed "../../test/old_desk/"

test "a desk that the last release saved opens with the same prices, and no flag" {
  play_on_saved(old_desk, () => {
    (anas, bos) = (signed_in("ana").open_tab("/"), signed_in("bo").open_tab("/"))
    expect offers(bos) == ["US$ 430.00", "US$ 430.00"] and bids(bos) == ["US$ 420.00", "US$ 420.00"]
    expect offers(anas) == ["R$ 105.00", "R$ 105.00"] and bids(anas) == ["R$ 102.00", "R$ 102.00"]
    expect anas.count(css(".flag, .pair")) == 0 and bos.count(css(".flag, .pair")) == 0
    anas.click("Rates")
    expect anas.texts(css("#premiums .fallback")) == List<Text>.filled(5, "Use spot")
  })
}
