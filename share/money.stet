// The currencies that the desk trades in, and how amounts are written.

pub table Currency | code: Str | symbol: Str | title: Str {
  usd              | "USD"     | "US$"       | "US dollar"
  brl              | "BRL"     | "R$"        | "Brazilian real"
  cny              | "CNY"     | "CN¥"       | "Chinese yuan"
  eur              | "EUR"     | "€"         | "Euro"
  ars              | "ARS"     | "AR$"       | "Argentine peso"
  pyg              | "PYG"     | "Gs."       | "Paraguayan guaraní"
}

// How much of a currency one US dollar buys.
pub type PerDollar = Millionths
  where 0 < it <= 1_000_000, "Enter a rate above 0 and up to 1,000,000."

pub type Millionths = Decimal(6)

// What a currency's months do if they have no premium.
pub table Fallback | title: Str {
  use_spot         | "Use spot"
  no_rate          | "Have no rate"
}

// A month's rate is spot plus its premium. Returns none if that's no rate at all.
pub fn with_premium(spot: PerDollar, premium: Millionths) -> PerDollar? {
  claim (result is not none) == (0 < spot.units + premium.units <= 1_000_000_000_000)
  claim if result is some(rate) { rate.units == spot.units + premium.units }

  PerDollar.of(Millionths.units(try spot.units.checked_add(premium.units)))
}

// Writes every digit that matters, as in 1,000 or 27.2155422.
pub fn plain<D: Decimal>(number: D) -> Text { number.text().without_trailing_zeros().with_commas() }

expect plain(Millionths(1000)) == "1,000"
expect plain(Millionths.units(5_432_100)) == "5.4321"

// Writes a premium as it's added to spot, as in "+ 0.25" or "− 0.1".
pub fn signed(premium: Millionths) -> Text {
  digits = plain(premium)
  if digits.strip_prefix("-") is some(size) { "− {size}" } else { "+ {digits}" }
}

expect [signed(0.25), signed(0), signed(-1200.5)] == ["+ 0.25", "+ 0", "− 1,200.5"]

pub type TenThousandths = Decimal(4)

pub type Amount = TenThousandths
  where 0 <= it <= 1_000_000_000, "Enter an amount from 0 to 1,000,000,000."

// So much money for each unit, as a price or a freight cost is.
pub data Quote { amount: Amount, currency: Currency, unit: Text }

// What an amount is counted in, such as reais per sack.
pub data Basis { currency: Currency, unit: Text }

pub fn Quote.basis(self) -> Basis { Basis { currency: @currency, unit: @unit } }

// Writes an amount with at least two decimals, and all that were typed.
pub fn amount_text(amount: TenThousandths) -> Text {
  digits = amount.text()
  (digits.strip_suffix("00") else digits).with_commas()
}

pub fn Basis.label(self, digits: Str) -> Text { "{@currency.symbol} {digits}/{@unit}" }
pub fn Quote.label(self) -> Text { @basis().label(amount_text(@amount)) }

expect Quote { amount: 1975, currency: :brl, unit: "ton" }.label() == "R$ 1,975.00/ton"
expect Quote { amount: 11.0025, currency: :usd, unit: "bushel" }.label() == "US$ 11.0025/bushel"
