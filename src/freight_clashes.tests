// Two heads who change a route's costs at the same time. Hal is at the page, and Cy saves
// meanwhile.
import test_tabs { BrowserTab, css }
import server/scenarios { TestClient, wait }
import ../share/money { Quote }
import ./forward_desk { june, offers }
import ./freight { saved_costs, set_costs, set_usual_cost, usual_cost }
import ./main { play }
import ./people { invited }
import ./sample_desk { dollars_a_ton, may, port_desk, reais_a_sack, reais_a_ton }

with scenarios, test_tabs

const months_button = "Set months for Sorriso → Santos"
const usual_button = "Set Sorriso → Santos"

// The labels of a cost's amount, currency and unit.
const may_labels = ["May 2027", "Currency for May 2027", "Unit for May 2027"]
const june_labels = ["June 2027", "Currency for June 2027", "Unit for June 2027"]
const usual_labels = ["Freight cost", "Currency", "Per"]

// Returns Hal's page, Cy and Bo.
fn two_heads() -> (BrowserTab, TestClient, TestClient) {
  desk = port_desk()
  (desk.head.open_tab("/rates"), invited("Cy", :head).0, copy desk.bo)
}

fn fields(tab: BrowserTab, labels: [Str]) -> List<Text> { labels.map(label => tab.value(label)) }

test "a month that another head has changed is kept whole, or replaced whole" {
  play(() => {
    (hals, cy, bo) = two_heads()
    hals.click(months_button)
    hals.type("May 2027", "450")
    set_costs(cy, [(may, dollars_a_ton(60)), (june, dollars_a_ton(70))])
    wait(3s)
    expect fields(hals, may_labels) == ["450", "brl", "ton"]
    expect fields(hals, june_labels) == ["70.0000", "usd", "ton"]
    hals.click("Save")
    expect hals.has_text(css(".cost-entry", showing: "May 2027"), "US$ 60.00/ton")
    expect saved_costs(cy) == [(may, dollars_a_ton(60)), (june, dollars_a_ton(70))]

    (answer, kept, read) = each(
      ("Keep mine", reais_a_ton(450), "US$ 440.00"),
      ("Use theirs", dollars_a_ton(60), "US$ 410.00"),
    )
    hals.click(answer)
    hals.click("Save")
    expect saved_costs(cy) == [(may, kept), (june, dollars_a_ton(70))]
    expect offers(bo.open_tab("/")) == [read]
  })
}

test "a usual cost doesn't take the currency that another head has chosen" {
  play(() => {
    (hals, cy, bo) = two_heads()
    hals.click(usual_button)
    hals.type("Freight cost", "27")
    hals.type("Per", "sack")
    set_usual_cost(cy, dollars_a_ton(400))
    wait(3s)
    expect fields(hals, usual_labels) == ["27", "brl", "sack"]
    hals.click("Save")
    expect usual_cost(cy) == dollars_a_ton(400) and hals.has_text(css("dialog"), "US$ 400.00/ton")

    hals.click("Keep mine")
    hals.click("Save")
    expect usual_cost(cy) == reais_a_sack(27) and offers(bo.open_tab("/")) == ["US$ 440.00"]
  })
}

test "a month that's being typed doesn't take a new usual cost's currency and unit" {
  play(() => {
    (hals, cy, bo) = two_heads()
    hals.click(months_button)
    hals.type("May 2027", "450")
    dollars_a_sack = Quote { amount: 5, currency: :usd, unit: "sack" }
    set_usual_cost(cy, dollars_a_sack)
    wait(3s)
    expect fields(hals, may_labels) == ["450", "brl", "ton"]
    expect fields(hals, june_labels) == ["", "usd", "sack"]

    hals.click("Save")
    expect saved_costs(cy) == [(may, reais_a_ton(450))] and usual_cost(cy) == dollars_a_sack
    expect offers(bo.open_tab("/")) == ["US$ 440.00"]
  })
}
