// What it costs to haul beans along each route.
import calls { Edit, Seen }
import fields
import server/backend { Staff, Tx, User }
import ../share/money { Quote }
import ../share/terms { Route }
import ./catalog
import ./state { Freight, State }

pub data PricedRoute { key route: Route, cost: Quote, set_at: Moment }

pub PricedRoute is fields.Fields

fn PricedRoute.new(route: Route, saved: Freight) -> PricedRoute {
  PricedRoute { route, cost: saved.cost, set_at: saved.set_at }
}

export query list(_user: User, db: State) -> List<PricedRoute> {
  db.freight.all().map(row => {
    (origin, destination) = row.key()
    PricedRoute(Route { origin, destination }, row.value())
  })
}

export mutation add(_head: Staff, edit db: State, edit tx: Tx, route: Route, cost: Quote) {
  catalog.check_place(db, route.origin)
  catalog.check_place(db, route.destination)
  catalog.check_unit(db, cost.unit)
  if route.origin == route.destination {
    fail calls.invalid("Choose two different places.", field: "destination")
  }

  if db.freight.has(route.ends()) {
    fail calls.invalid("{route.label()} already has a freight cost.")
  }

  db.freight.put(route.ends(), Freight { cost, set_at: tx.now })
}

export mutation set_cost(
  _head: Staff,
  edit db: State,
  edit tx: Tx,
  route: Route,
  change: Edit<Quote>,
) -> Quote {
  saved = db.freight.get(route.ends()) else fail calls.not_found("That route has been removed.")
  cost = change.over(saved.cost)
  catalog.check_unit(db, cost.unit)
  db.freight.put(route.ends(), Freight { cost, set_at: tx.now })
  cost
}

export mutation remove(_head: Staff, edit db: State, seen: Seen<PricedRoute>) {
  route = seen.value.route
  saved = db.freight.get(route.ends()) else return
  seen.check_unchanged(PricedRoute(route, saved))
  db.freight.remove(route.ends())
}
