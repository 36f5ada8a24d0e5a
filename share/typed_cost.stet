// What a form holds for a freight cost. Everywhere else, including the store, a cost is a Quote.
import time { YearMonth }
import ./money { Amount, Currency, Quote }

// A cost's amount, currency and unit are one figure, so two heads' changes must never be mixed. But
// a form merges changes field by field, except in a list whose items have no key. So a form holds
// each cost as a list of one.
pub type Whole<T> = List<T> where it.size == 1

pub fn unwrapped<T>(whole: Whole<T>) -> read T { whole[0] }

// One month in a route's form. A month that has no cost of its own holds none, so a new usual cost
// isn't a change to it.
pub data CostEntry { key month: YearMonth, cost: Whole<TypedCost?> }

// A head may choose a month's currency or unit and leave its amount blank, which a Quote can't
// hold.
pub data TypedCost { amount: Amount?, currency: Currency, unit: Text }

pub fn CostEntry.new(month: YearMonth, own: Quote?) -> CostEntry {
  typed = own.map(it => TypedCost { amount: it.amount, currency: it.currency, unit: it.unit })
  CostEntry { month, cost: [typed] }
}

// Returns none if its amount is blank.
pub fn CostEntry.quote(self) -> Quote? {
  typed = try unwrapped(@cost)
  Quote { amount: try typed.amount, currency: typed.currency, unit: typed.unit }
}
