// The terms that prices are posted and read in.
import ./money { Basis, Currency }

// A unit or a place is known by its name.
pub type Name = Text
  where not it.is_blank() and it.char_count() <= 40, "Enter a name of up to 40 characters."

// Seven decimals hold a bushel of 60 pounds exactly, which is 27.2155422 kg.
pub type Weight = Decimal(7)

pub type Kilograms = Weight
  where 0 < it <= 100_000_000, "Enter a size above 0 and up to 100,000,000 kg."

// The way that beans are hauled between two places.
pub data Route { origin: Text, destination: Text }

pub fn Route.ends(self) -> (Text, Text) { (@origin, @destination) }
pub fn Route.label(self) -> Text { "{@origin} → {@destination}" }

// How someone thinks of a price, such as reais per sack at Sorriso.
pub data Terms { currency: Currency, unit: Text, place: Text }

pub fn Terms.basis(self) -> Basis { Basis { currency: @currency, unit: @unit } }

// A bid is to buy, and an offer is to sell.
pub table Side | title: Str | with_article: Str {
  bid          | "Bid"      | "a bid"
  offer        | "Offer"    | "an offer"
}

pub fn Side.opposite(self) -> Side {
  if self is :bid { :offer } else { :bid }
}
