// The terms that each person reads the board in.
import server/backend { User }
import ../share/terms { Terms }
import ./catalog
import ./state { Preferences, State }

// Returns none if they haven't chosen yet, or their unit or place has since been removed.
pub fn terms_of(db: State, user_id: Str) -> Terms? {
  spec saved = db.preferences.row(user_id)?.terms
  claim (result is not none)
    == (saved is some(terms)
      and db.units.row(terms.unit) is not none
      and db.places.row(terms.place) is not none)
  claim if result is not none { result == saved }

  chosen = try db.preferences.get(user_id)?.terms
  if db.units.has(chosen.unit) and db.places.has(chosen.place) { chosen } else { none }
}

export query my_terms(user: User, db: State) -> Terms? { terms_of(db, user.id) }

export mutation choose(user: User, edit db: State, terms: Terms) {
  catalog.check_unit(db, terms.unit)
  catalog.check_place(db, terms.place)
  db.preferences.put(user.id, Preferences { terms })
}
