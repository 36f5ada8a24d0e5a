import test_tabs { css }
import server/scenarios { anonymous, becomes_true, wait }
import ./main { play }
import ./testing/desks { desk_with_offer }
import ./testing/page { offers }
import ./testing/saves { set_rate }
import ./testing/users { invited, signed_in }

with scenarios

test "a head sets and clears a rate, and a trader's screen follows" with test_tabs {
  play(() => {
    (head, ann) = (signed_in("admin").open_tab("/rates"), invited("ann").open_tab("/rates"))
    head.click("Set the BRL rate")
    head.type("BRL per USD", "0")
    head.click("Save")
    expect head.is_visible("Enter a rate above 0 and up to 1,000,000.")
    head.type("BRL per USD", "5.4321")
    head.click("Save")
    expect becomes_true(3s, () => ann.is_visible("5.4321 BRL per USD"))
    expect not ann.is_visible("Set the BRL rate")

    head.click("Set the BRL rate")
    head.type("BRL per USD", "")
    head.click("Save")
    expect becomes_true(3s, () => ann.count(css("#exchange-rates strong")) == 0)
  })
}

test "only a head can set a rate, and a visitor can't read one" {
  play(() => {
    setting = Server.rates.set_exchange_rate(:brl, Edit<PerDollar?>.of(none, 5))
    expect invited("ann").send(setting) fails e and e.kind is :forbidden
    expect anonymous().send(Server.rates.exchange_rates()) fails e and e.kind is :signed_out
  })
}

test "a rate isn't overwritten from a screen that hasn't seen it, and the dollar has none" {
  play(() => {
    (head, from_blank) = (signed_in("admin"), Edit<PerDollar?>.of(none, 6))
    set_rate(head, :brl, 5)
    expect head.send(Server.rates.set_exchange_rate(:brl, from_blank)) fails e
      and e.code == "changed_elsewhere"
    expect head.send(Server.rates.set_exchange_rate(:usd, from_blank)) fails e
      and e.message == "A dollar is always worth a dollar."
  })
}

test "a rate shows its age, which starts over when it's confirmed" with test_tabs {
  play(() => {
    head = signed_in("admin")
    set_rate(head, :brl, 5)
    wait(3h)
    tab = head.open_tab("/rates")
    expect tab.is_visible("Updated 3 hours ago")
    set_rate(head, :brl, 5)
    expect becomes_true(3s, () => tab.is_visible("Updated now"))
  })
}

test "a spot rate's form stops at another head's figure, and then saves the one that's chosen"
    with test_tabs {
  (answer, read) = each(("Keep mine", "US$ 409.52"), ("Use theirs", "US$ 421.57"))
  play(() => {
    (desk, cy) = (desk_with_offer(), invited("Cy", :head))
    (hals, bos) = (desk.head.open_tab("/rates"), desk.bo.open_tab("/"))
    hals.click("Set the BRL rate")
    hals.type("BRL per USD", "5.25")
    set_rate(cy, :brl, 5.1)
    hals.click("Save")
    wait(3s)
    expect hals.count(css("dialog")) == 1 and offers(bos) == ["US$ 421.57"]

    hals.click(answer)
    hals.click("Save")
    wait(3s)
    expect hals.count(css("dialog")) == 0 and offers(bos) == [read]
  })
}
