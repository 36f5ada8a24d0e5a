// What a page shows.
import test_tabs { BrowserTab, css }

// The board's prices, in its reader's terms.
pub fn bids(tab: BrowserTab) -> List<Text> { tab.texts(css(".book-side.bid .price")) }
pub fn offers(tab: BrowserTab) -> List<Text> { tab.texts(css(".book-side.offer .price")) }

// The verdicts on the board's cards, such as "Meets exactly".
pub fn cards(tab: BrowserTab) -> List<Text> { tab.texts(css(".book .pair strong")) }

// A ticket's preview has one verdict, or none.
pub fn preview_verdicts(tab: BrowserTab) -> List<Text> { tab.texts(css(".preview strong")) }

// The lines of both of a head's lists on Rates: for posts, and then for pairs.
pub fn all_gaps(tab: BrowserTab) -> List<Text> { tab.texts(css(".gaps li")) }

// Just those for pairs that can't be compared.
pub fn pair_gaps(tab: BrowserTab) -> List<Text> { tab.texts(css(".uncompared li")) }

// What's in the fields that have these labels.
pub fn values(tab: BrowserTab, labels: [Str]) -> List<Text> {
  labels.map(label => tab.value(label))
}

pub fn ticket_values(tab: BrowserTab) -> List<Text> {
  values(tab, [
    "Price", "Currency", "Per", "Month", "Place", "Metric tons", "Expires", "Note (optional)",
  ])
}
