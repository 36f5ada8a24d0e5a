// One post in full, with its arithmetic.
import server/backend { Now, User }
import ../share/terms { Terms }
import ./access
import ./arithmetic { Part, explain }
import ./listings { Listing }
import ./post { Status }
import ./state { State }
import ./viewpoint { viewpoint_of }

// `working` is empty if the post is unconverted.
pub data PostDetails {
  listing: Listing,
  status: Status,
  posted_at: Moment,
  terms: Terms,
  working: List<Part>,
}

// Returns none if there's no such post, or it's someone else's and has ended.
export query of_post(user: User, db: State, now: Now, id: Text) -> PostDetails? {
  (signed, reader) = (try access.visible_post(db, user, now, id), try viewpoint_of(db, user, now))
  PostDetails {
    listing: Listing(db, reader, signed),
    status: signed.post.status(now),
    posted_at: signed.post.posted_at,
    terms: reader.terms,
    working: explain(reader.sheet, signed.post.ticket, reader.terms) catch _ { [] },
  }
}
