// Desks for generated tests. They have few names, so that posts and figures often share one.
import ../../share/money { Amount, Currency, PerDollar, Quote }
import ../../share/terms { Kilograms, Route, Side, Terms }
import ../../share/ticket { Ticket }
import ../month_factors { MonthFactors }
import ./samples { may, port_bid }

pub type DrawnUnit = sack | ton | bag
pub type DrawnPlace = farm | harbor

pub table DrawnMoney | currency: Currency {
  dollar             | :usd
  real               | :brl
  guarani            | :pyg
}

pub data DrawnQuote { amount: Amount, money: DrawnMoney, unit: DrawnUnit }

pub fn DrawnQuote.quote(self) -> Quote {
  Quote { amount: @amount, currency: @money.currency, unit: @unit.name }
}

pub data DrawnPrice { price: DrawnQuote, place: DrawnPlace }

pub fn DrawnPrice.ticket(self, side: Side) -> Ticket {
  Ticket { ..port_bid(1), side, place: @place.name, price: @price.quote() }
}

pub data DrawnTerms { money: DrawnMoney, unit: DrawnUnit, place: DrawnPlace }

pub fn DrawnTerms.terms(self) -> Terms {
  Terms { currency: @money.currency, unit: @unit.name, place: @place.name }
}

pub data DrawnDesk {
  real: PerDollar,
  real_spot: PerDollar?,  // If this is there, the month's premium makes up the difference.
  guarani: PerDollar?,
  bag: Kilograms,
  down: DrawnQuote,
  back: DrawnQuote?,
}

pub fn DrawnDesk.factors(self) -> MonthFactors {
  var factors = MonthFactors { month: may }
  factors.exchange_rates[:brl] = @real
  if @real_spot is some(spot) {
    factors.spots[:brl] = spot
    factors.premiums[:brl] = @real - spot
  }

  if @guarani is some(rate) { factors.exchange_rates[:pyg] = rate }
  factors.units["sack"] = 60
  factors.units["ton"] = 1000
  factors.units["bag"] = @bag
  factors.freight[Route { origin: "farm", destination: "harbor" }] = @down.quote()
  if @back is some(cost) {
    factors.freight[Route { origin: "harbor", destination: "farm" }] = cost.quote()
  }

  factors
}
