// Sample months, terms, routes, prices and tickets. None of them needs a server.
import time { YearMonth }
import ../../share/money { Amount, Quote }
import ../../share/terms { Route, Terms }
import ../../share/ticket { Ticket }
import ../month_factors { MonthFactors }

pub const april = YearMonth { year: 2027, month: 4 }
pub const may = YearMonth { year: 2027, month: 5 }
pub const june = YearMonth { year: 2027, month: 6 }
pub const july = YearMonth { year: 2027, month: 7 }

pub const inland = Terms { currency: :brl, unit: "sack", place: "Sorriso" }
pub const at_port = Terms { currency: :usd, unit: "ton", place: "Santos" }

pub const to_port = Route { origin: "Sorriso", destination: "Santos" }
pub const from_port = Route { origin: "Santos", destination: "Sorriso" }

pub fn reais_a_sack(amount: Amount) -> Quote { Quote { amount, currency: :brl, unit: "sack" } }
pub fn reais_a_ton(amount: Amount) -> Quote { Quote { amount, currency: :brl, unit: "ton" } }
pub fn dollars_a_ton(amount: Amount) -> Quote { Quote { amount, currency: :usd, unit: "ton" } }

// A May bid in dollars per ton at Santos, good for an hour.
pub fn port_bid(amount: Amount) -> Ticket {
  Ticket {
    side: :bid,
    month: may,
    place: "Santos",
    price: dollars_a_ton(amount),
    expires_at: Clock.now() + 1h,
  }
}

// A May offer in reais per sack at Sorriso, good for an hour.
pub fn inland_offer(amount: Amount) -> Ticket {
  Ticket { ..port_bid(amount), side: :offer, place: "Sorriso", price: reais_a_sack(amount) }
}

pub fn for_a_day(ticket: Ticket) -> Ticket { Ticket { ..ticket, expires_at: Clock.now() + 24h } }

// The same figures as open_desk's.
pub fn sample_factors() -> MonthFactors {
  var factors = MonthFactors { month: may }
  factors.exchange_rates[:brl] = 5
  factors.units["sack"] = 60
  factors.units["ton"] = 1000
  factors.units["bushel"] = 27.2155422
  factors.freight[to_port] = reais_a_ton(400)
  factors
}
