// The desk's units and delivery points.
import calls { Edit }
import server/backend { Staff, Tx, User }
import ../share/terms { Kilograms, Name }
import ./naming { namesake }
import ./state { State }

pub data Unit { key name: Text, kilograms: Kilograms }
pub data Catalog { units: List<Unit>, places: List<Text> }

const usual_units = [
  Unit { name: "sack", kilograms: 60 },
  Unit { name: "ton", kilograms: 1000 },
  Unit { name: "bushel", kilograms: 27.2155422 },
]

export query list(_user: User, db: State) -> Catalog {
  Catalog {
    units: db.units.all().map(row => Unit { name: row.key(), kilograms: row.value() }),
    places: db.places.all().keys(),
  }
}

export mutation add_unit(_head: Staff, edit db: State, name: Name, kilograms: Kilograms) {
  db.units.put(unused_name(name, db.units.all().keys()), kilograms)
}

// Leaves alone any of them that the desk already has.
export mutation add_usual_units(_head: Staff, edit db: State) {
  taken = db.units.all().keys()
  for unit in usual_units {
    if namesake(unit.name, taken) is none { db.units.put(unit.name, unit.kilograms) }
  }
}

export mutation resize_unit(
  _head: Staff,
  edit db: State,
  name: Text,
  change: Edit<Kilograms>,
) -> Kilograms {
  saved = db.units.get(name) else fail calls.not_found("That unit has been removed.")
  kilograms = change.over(saved)
  db.units.put(name, kilograms)
  kilograms
}

export mutation remove_unit(_head: Staff, edit db: State, edit tx: Tx, name: Text) {
  if db.posts.count_by(it => it.unit, name) > 0 {
    fail calls.invalid("A post is priced per {name}, so that unit has to stay.")
  }

  // The cost for a month that's over doesn't hold a unit back.
  for ends in db.freight.all_with_key(it => it.unit, name).keys() {
    _ = db.freight.update(ends, freight => freight.months.forget_ended(tx.now))
  }

  if db.freight.count_by(it => it.unit, name) > 0 {
    fail calls.invalid("A freight cost is per {name}, so that unit has to stay.")
  }

  db.units.remove(name)
}

export mutation add_place(_head: Staff, edit db: State, name: Name) {
  db.places.put(unused_name(name, db.places.all().keys()), state.Place {})
}

export mutation remove_place(_head: Staff, edit db: State, name: Text) {
  if db.posts.count_by(it => it.place, name) > 0 {
    fail calls.invalid("A post is for delivery at {name}, so that has to stay.")
  }

  if db.freight.count_by(it => it.place, name) > 0 {
    fail calls.invalid("A route begins or ends at {name}. Remove that first.")
  }

  db.places.remove(name)
}

pub fn check_unit(db: State, name: Str) {
  if not db.units.has(name) {
    fail calls.invalid("The desk doesn't have that unit. Choose another.")
  }
}

pub fn check_place(db: State, name: Str) {
  if not db.places.has(name) {
    fail calls.invalid("The desk doesn't have that delivery point. Choose another.")
  }
}

// Two spellings of one name would split a market in two, so "SANTOS " is refused beside "Santos".
fn unused_name(typed: Str, taken: [Text]) -> Text {
  name = naming.tidy(typed)
  if namesake(name, taken) is some(other) {
    fail calls.invalid("The desk already has {other}.", field: "name")
  }

  name
}
