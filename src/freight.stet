// What it costs to haul beans along each route.
import calls { Edit, Seen }
import fields
import time { YearMonth }
import server/backend { Now, Staff, Tx, User }
import ../share/typed_cost { CostEntry, TypedCost, Whole, unwrapped }
import ../share/money { Quote }
import ../share/terms { Route }
import ./catalog
import ./monthly { open_months }
import ./state { Freight, State }

pub data MonthCost { key month: YearMonth, cost: Quote, set_at: Moment }

// `cost` is the usual one, and `months` has those that replace it, in order.
pub data PricedRoute { key route: Route, cost: Quote, set_at: Moment, months: List<MonthCost> }

pub MonthCost is fields.Fields
pub PricedRoute is fields.Fields

fn PricedRoute.new(route: Route, saved: Freight, now: Moment) -> PricedRoute {
  months = open_months(now).filter_map(month => {
    own = try saved.months.get(month, now)
    some(MonthCost { month, cost: own.figure, set_at: own.set_at })
  })

  PricedRoute { route, cost: saved.cost, set_at: saved.set_at, months }
}

export query list(_user: User, db: State, now: Now) -> List<PricedRoute> {
  db.freight.all().map(row => {
    (origin, destination) = row.key()
    PricedRoute(Route { origin, destination }, row.value(), now)
  })
}

export mutation add(_head: Staff, edit db: State, edit tx: Tx, route: Route, cost: Quote) {
  catalog.check_place(db, route.origin)
  catalog.check_place(db, route.destination)
  catalog.check_unit(db, cost.unit)
  if route.origin == route.destination {
    fail calls.invalid("Choose two different places.", field: "destination")
  }

  if db.freight.has(route.ends()) {
    fail calls.invalid("{route.label()} already has a freight cost.")
  }

  db.freight.put(route.ends(), Freight { cost, set_at: tx.now })
}

export mutation set_cost(
  _head: Staff,
  edit db: State,
  edit tx: Tx,
  route: Route,
  change: Edit<Whole<Quote>>,
) -> Whole<Quote> {
  saved = db.freight.get(route.ends()) else fail calls.not_found("That route has been removed.")
  cost = unwrapped(change.over([saved.cost]))
  catalog.check_unit(db, cost.unit)
  db.freight.put(route.ends(), Freight { ..saved, cost, set_at: tx.now })
  [cost]
}

// The months' costs go with it, so they're part of what the head has to have seen.
export mutation remove(_head: Staff, edit db: State, edit tx: Tx, seen: Seen<PricedRoute>) {
  route = seen.value.route
  saved = db.freight.get(route.ends()) else return
  seen.check_unchanged(PricedRoute(route, saved, tx.now))
  db.freight.remove(route.ends())
}

// ## Each month's cost

// What a route's form edits. It has every month that can be posted for.
pub data CostForm { months: List<CostEntry> }

fn CostForm.new(saved: Freight, now: Moment) -> CostForm {
  months = open_months(now).map(month => CostEntry(month, saved.months.get(month, now)?.figure))
  CostForm { months }
}

fn CostForm.filled(self) -> Map<YearMonth, Quote> {
  claim every month: YearMonth { @gives(month, result.get(month)) }

  var filled = Map<YearMonth, Quote>()
  for entry in @months { filled[entry.month] = entry.quote() else continue }

  filled
}

// Returns none if the route has been removed.
export query form_for(_user: User, db: State, now: Now, route: Route) -> CostForm? {
  CostForm(try db.freight.get(route.ends()), now)
}

export mutation set_months(
  _head: Staff,
  edit db: State,
  edit tx: Tx,
  route: Route,
  change: Edit<CostForm>,
) -> CostForm {
  // What's saved is what was typed, on a form that had every figure as it now stands.
  claim if succeeds {
    (old db).freight.row(route.ends()) is some(before)
      and change.over(CostForm(before, tx.now)) returns sent
      and db.freight.row(route.ends()) is some(kept)
      and kept.cost == before.cost
      and every month: YearMonth { sent.gives(month, kept.months.saved.get(month)?.figure) }
  }

  claim if succeeds { db.freight.differs_only_at(old db.freight, route.ends()) }

  saved = db.freight.get(route.ends()) else fail calls.not_found("That route has been removed.")
  filled = change.over(CostForm(saved, tx.now)).filled()
  for _, cost in filled { catalog.check_unit(db, cost.unit) }
  freight = Freight { ..saved, months: saved.months.replaced_by(filled, tx.now) }
  db.freight.put(route.ends(), freight)
  CostForm(freight, tx.now)
}

// ## For claims

// Whether the form has this cost for the month. None is for a month that it leaves blank.
spec fn CostForm.gives(self, month: YearMonth, cost: Quote?) -> Bool {
  Quote { amount, currency, unit } = cost else return every entry in @months {
    entry.month != month or unwrapped(entry.cost)?.amount is none
  }

  any entry in @months {
    entry.month == month and unwrapped(entry.cost) == TypedCost { amount, currency, unit }
  }
}
