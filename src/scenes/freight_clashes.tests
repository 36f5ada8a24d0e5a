// Two heads who change a route's costs at the same time. Hal is at the page, and Cy saves
// meanwhile.
import test_tabs { BrowserTab, css }
import time { YearMonth }
import server/scenarios { TestClient, wait }
import ../../share/money { Amount, Currency, Quote, TenThousandths }
import ../main { play }
import ../testing/desks { desk_with_offer, open_desk }
import ../testing/page { offers, values }
import ../testing/samples { dollars_a_ton, june, may, reais_a_sack, reais_a_ton }
import ../testing/saves { saved_costs, set_costs, set_usual_cost, usual_cost }
import ../testing/users { invited }

with scenarios, test_tabs

const months_button = "Set months for Sorriso → Santos"
const usual_button = "Set Sorriso → Santos"

// The labels of a cost's amount, currency and unit.
const may_labels = ["May 2027", "Currency for May 2027", "Unit for May 2027"]
const june_labels = ["June 2027", "Currency for June 2027", "Unit for June 2027"]
const usual_labels = ["Freight cost", "Currency", "Per"]

// Returns Hal's page, Cy and Bo.
fn two_heads() -> (BrowserTab, TestClient, TestClient) {
  desk = desk_with_offer()
  (desk.head.open_tab("/rates"), invited("Cy", :head), copy desk.bo)
}

test "a month that another head has changed is kept whole, or replaced whole" {
  play(() => {
    (hals, cy, bo) = two_heads()
    hals.click(months_button)
    hals.type("May 2027", "450")
    set_costs(cy, [(may, dollars_a_ton(60)), (june, dollars_a_ton(70))])
    wait(3s)
    expect values(hals, may_labels) == ["450", "brl", "ton"]
    expect values(hals, june_labels) == ["70.0000", "usd", "ton"]
    hals.click("Save")
    expect hals.is_visible("Someone else has saved May 2027 as US$ 60.00/ton.")
    expect saved_costs(cy) == [(may, dollars_a_ton(60)), (june, dollars_a_ton(70))]

    (answer, kept, read) = each(
      ("Keep mine", reais_a_ton(450), "US$ 440.00"),
      ("Use theirs", dollars_a_ton(60), "US$ 410.00"),
    )
    hals.click(answer)
    hals.click("Save")
    expect saved_costs(cy) == [(may, kept), (june, dollars_a_ton(70))]
    expect offers(bo.open_tab("/")) == [read]
  })
}

test "a usual cost doesn't take the currency that another head has chosen" {
  play(() => {
    (hals, cy, bo) = two_heads()
    hals.click(usual_button)
    hals.type("Freight cost", "27")
    hals.type("Per", "sack")
    set_usual_cost(cy, dollars_a_ton(400))
    wait(3s)
    expect values(hals, usual_labels) == ["27", "brl", "sack"]
    hals.click("Save")
    expect usual_cost(cy) == dollars_a_ton(400) and hals.has_text(css("dialog"), "US$ 400.00/ton")

    hals.click("Keep mine")
    hals.click("Save")
    expect usual_cost(cy) == reais_a_sack(27) and offers(bo.open_tab("/")) == ["US$ 440.00"]
  })
}

test "a month that's being typed doesn't take a new usual cost's currency and unit" {
  play(() => {
    (hals, cy, bo) = two_heads()
    hals.click(months_button)
    hals.type("May 2027", "450")
    dollars_a_sack = Quote { amount: 5, currency: :usd, unit: "sack" }
    set_usual_cost(cy, dollars_a_sack)
    wait(3s)
    expect values(hals, may_labels) == ["450", "brl", "ton"]
    expect values(hals, june_labels) == ["", "usd", "sack"]

    hals.click("Save")
    expect saved_costs(cy) == [(may, reais_a_ton(450))] and usual_cost(cy) == dollars_a_sack
    expect offers(bo.open_tab("/")) == ["US$ 440.00"]
  })
}

test "each month is answered by itself, and a cost that changes again is asked about again" {
  play(() => {
    (hals, cy, _) = two_heads()
    hals.click(months_button)
    hals.type("May 2027", "450")
    hals.type("June 2027", "460")
    set_costs(cy, [(may, dollars_a_ton(60)), (june, dollars_a_ton(70))])
    hals.click("Save")
    hals.click(css(".cost-entry:has([aria-label$='May 2027']) button", text: "Keep mine"))
    hals.click("Use theirs")
    set_costs(cy, [(may, reais_a_sack(30))])
    hals.click("Save")
    expect hals.texts(css(".their-cost")) == ["Someone else has saved May 2027 as R$ 30.00/sack."]
    hals.click("Keep mine")
    hals.click("Save")
    expect saved_costs(cy) == [(may, reais_a_ton(450)), (june, dollars_a_ton(70))]
  })
}

test "a month that another head has cleared starts again in the usual currency and unit" {
  play(() => {
    (hals, cy, _) = two_heads()
    set_costs(cy, [(may, Quote { amount: 5, currency: :usd, unit: "sack" })])
    hals.click(months_button)
    was_touched = each(false, true)
    if was_touched { hals.type("May 2027", "6") }
    set_costs(cy, [(may, none)])
    wait(3s)
    if was_touched {
      hals.click("Save")
      hals.click("Use theirs")
    }

    expect values(hals, may_labels) == ["", "brl", "ton"]
    hals.type("May 2027", "450")
    hals.click("Save")
    expect saved_costs(cy) == [(may, reais_a_ton(450))]
  })
}

test "an amount that doesn't read yet keeps its currency and unit, and stops the form" {
  play(() => {
    (hals, cy, _) = two_heads()
    hals.click(months_button)
    hals.type("May 2027", "4x50")
    set_costs(cy, [(may, dollars_a_ton(60))])
    wait(3s)
    for _ in 0..3 {
      hals.click("Save")
      wait(1s)
    }

    expect values(hals, may_labels) == ["4x50", "brl", "ton"]
    expect saved_costs(cy) == [(may, dollars_a_ton(60))]
  })
}

test "a clash far down the list of months is shown without scrolling" {
  play(() => {
    (hals, cy, _) = two_heads()
    hals.resize(320, 568)
    hals.click(months_button)
    hals.type("May 2028", "450")
    hals.focus("May 2027")
    set_costs(cy, [(june, dollars_a_ton(70)), (YearMonth { ..may, year: 2028 }, dollars_a_ton(60))])
    wait(3s)
    hals.click("Save")
    theirs = hals.bounding_box(css("p", text: "Someone else has saved May 2028 as US$ 60.00/ton."))
    expect 0 <= theirs.y and theirs.y + theirs.height <= 568
  })
}

// ## Any two changes

type Target = usual | blank_month | priced_month
type Part = amount | currency | unit

// Cy saves the same cost with one part or all of them changed, clears it, or changes the other of
// May's and the usual one.
type Rival = one_part(Part) | all_parts | cleared | other_cost

// The cost starts in reais per ton, and neither head enters anything that the other does.
table hals_entry(part: Part) -> (Str, Str) {
  :amount   => ("27", "27")
  :currency => ("EUR", "eur")
  :unit     => ("bushel", "bushel")
}

const cys_cost = Quote { amount: 60, currency: :usd, unit: "sack" }

fn with_cys(part: Part, cost: Quote) -> Quote {
  match part {
    :amount => Quote { ..cost, amount: cys_cost.amount }
    :currency => Quote { ..cost, currency: cys_cost.currency }
    :unit => Quote { ..cost, unit: cys_cost.unit }
  }
}

fn save_as(head: TestClient, is_usual: Bool, cost: Quote) {
  if is_usual { set_usual_cost(head, cost) } else { set_costs(head, [(may, cost)]) }
}

fn saved(client: TestClient, is_usual: Bool) -> Quote? {
  if is_usual { usual_cost(client) } else { saved_costs(client).first()?.1 }
}

fn as_cost(shown: [Text]) -> Quote? {
  Quote {
    amount: try Amount.of(try TenThousandths.read(shown[0])),
    currency: try Currency.from_name(shown[1]),
    unit: shown[2],
  }
}

test "a saved cost is all that one head saw in its fields, whatever another does meanwhile" (
  target: Target,
  first: Part,
  rival: Rival,
  has_time_to_arrive: Bool,
  second: Part?,
  keeps_mine: Bool,
) {
  set_time_limit(5m)
  play(() => {
    (hal, cy, is_usual) = (open_desk(), invited("Cy", :head), target is :usual)
    if target is :priced_month { set_costs(cy, [(may, reais_a_ton(400))]) }
    (hals, original) = (hal.open_tab("/rates"), saved(cy, is_usual))
    labels = if is_usual { usual_labels } else { may_labels }
    hals.click(if is_usual { usual_button } else { months_button })

    var mine = values(hals, labels)
    enter(hals, labels, first, edit mine)
    match rival {
      :one_part(part) => save_as(cy, is_usual, with_cys(part, reais_a_ton(400)))
      :all_parts => save_as(cy, is_usual, cys_cost)
      :cleared => set_costs(cy, [(may, none)])
      :other_cost => save_as(cy, not is_usual, cys_cost)
    }

    (theirs, other) = (saved(cy, is_usual), saved(cy, not is_usual))
    if has_time_to_arrive { wait(3s) }
    if second is some(part) { enter(hals, labels, part, edit mine) }
    expect values(hals, labels) == mine

    hals.click("Save")
    is_clash = theirs != original
    if is_clash {
      expect saved(cy, is_usual) == theirs and values(hals, labels) == mine
      expect hals.has_text(css("dialog"), theirs?.label() else "cleared")
      hals.click(if keeps_mine { "Keep mine" } else { "Use theirs" })
      expect as_cost(values(hals, labels)) == if keeps_mine { as_cost(mine) } else { theirs }
      hals.click("Save")
    }

    expect saved(cy, is_usual) == if is_clash and not keeps_mine { theirs } else { as_cost(mine) }
    expect saved(cy, not is_usual) == other and hals.count(css("dialog")) == 0
  })
}

// `expected` is what the fields should then show.
fn enter(tab: BrowserTab, labels: [Str], part: Part, edit expected: List<Text>) {
  (typed, shown) = hals_entry(part)
  tab.type(labels[Int(part)], typed)
  expected[Int(part)] = shown
}
