// Who is reading, and all that's needed to restate one month's posts for them.
import time { YearMonth }
import server/backend { User }
import ../share/terms { Terms }
import ./month_factors { MonthFactors }
import ./rates
import ./reading
import ./state { State }

pub data Viewpoint { user_id: Text, terms: Terms, factors: MonthFactors, now: Moment }

pub fn Viewpoint.new(
  db: State,
  user: User,
  terms: Terms,
  month: YearMonth,
  now: Moment,
) -> Viewpoint {
  Viewpoint { user_id: user.id, terms, factors: rates.factors_for(db, month, now), now }
}

// Returns none until the reader has chosen their terms.
pub fn viewpoint_of(db: State, user: User, month: YearMonth, now: Moment) -> Viewpoint? {
  spec chosen = db.preferences.row(user.id)?.terms
  claim (result is not none)
    == (chosen is some(terms)
      and db.units.row(terms.unit) is not none
      and db.places.row(terms.place) is not none)
  claim if result is some(reader) {
    chosen == reader.terms
      and reader.now == now
      and identical(reader.factors, rates.factors_for(db, month, now))
  }

  Viewpoint(db, user, try reading.terms_of(db, user.id), month, now)
}
