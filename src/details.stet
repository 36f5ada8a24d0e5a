// One post in full, with its arithmetic.
import server/backend { Now, User }
import ../share/terms { Terms }
import ./access
import ./arithmetic { Part, explain }
import ./listings { Listing }
import ./post { Status }
import ./rates
import ./reading
import ./state { State }

// `working` is empty if the post is unconverted.
pub data PostDetails {
  listing: Listing,
  status: Status,
  posted_at: Moment,
  terms: Terms,
  working: List<Part>,
}

// Returns none if there's no such post, or it's someone else's and has ended.
export query of_post(user: User, db: State, now: Now, id: Text) -> PostDetails? {
  (signed, terms) = (try access.visible_post(db, user, now, id), try reading.terms_of(db, user.id))
  sheet = rates.sheet(db)
  PostDetails {
    listing: Listing(db, user, sheet, terms, signed),
    status: signed.post.status(now),
    posted_at: signed.post.posted_at,
    terms,
    working: explain(sheet, signed.post.ticket, terms) catch _ { [] },
  }
}
