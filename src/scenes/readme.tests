// The example in README.md, step by step.
import test_tabs { css, open_tab }
import server/scenarios
import ../main { play }
import ../testing/page { bids, cards, offers }
import ../testing/users { sign_in_by_form }

with scenarios, test_tabs

test "a new head gets from an empty desk to a flagged pair" {
  play(() => {
    tab = open_tab("/")
    sign_in_by_form(tab, "admin", "a-password")
    tab.click("Start with the rates")
    tab.click("Add sack, ton and bushel")
    for place in ["Sorriso", "Santos"] {
      tab.type("New delivery point", place)
      tab.click("Add the delivery point")
    }

    tab.click("Set the BRL rate")
    tab.type("BRL per USD", "5")
    tab.click("Save")

    tab.click("Add a route")
    tab.type("Origin", "Sorriso")
    tab.type("Destination", "Santos")
    tab.type("Freight cost", "400")
    tab.type("Per", "ton")
    tab.click("Save")

    tab.click("Board")
    tab.type("Currency", "USD")
    tab.type("Unit", "ton")
    tab.type("Delivery point", "Santos")
    tab.click("Open the board")

    tab.click("Post an offer")
    tab.type("Price", "105")
    tab.type("Currency", "BRL")
    tab.type("Per", "sack")
    tab.type("Month", "April 2027")
    tab.type("Place", "Sorriso")
    tab.click("Post the offer")
    expect offers(tab) == ["US$ 430.00"]

    tab.click("Post a bid")
    tab.type("Price", "440")
    tab.type("Month", "April 2027")
    tab.click("Post the bid")
    expect tab.texts(css("td .flag")) == ["Meets 1", "Meets 1"]
    expect cards(tab) == ["Meets by US$ 10.00/ton"]

    tab.click(css("a.pair"))
    expect tab.texts(css(".line")) == [
      "As posted R$ 105.00/sack",
      "From sack to ton ÷ 60 kg × 1,000 kg R$ 1,750.00/ton",
      "From BRL to USD ÷ 5 US$ 350.00/ton",
      "The desk's cost R$ 400.00/ton",
      "From BRL to USD ÷ 5 US$ 80.00/ton",
      "Price plus freight 350.00 + 80.00 US$ 430.00/ton",
      "Bid less offer 440.00 − 430.00 US$ 10.00/ton",
    ]

    tab.click("Close")
    tab.type("Your currency", "BRL")
    tab.type("Your unit", "sack")
    tab.type("Your delivery point", "Sorriso")
    expect bids(tab) == ["R$ 108.00"] and offers(tab) == ["R$ 105.00"]
    expect cards(tab) == ["Meets by R$ 3.00/sack"]
  })
}
