// One post or one pair in full, with its arithmetic.
import server/backend { Now, User }
import ../share/terms { Terms }
import ../share/ticket { Ticket }
import ./access
import ./arithmetic { Comparison, Part, compare, explain }
import ./listings { Listing, figure_of }
import ./matching
import ./pairs { Pair, pairs_with }
import ./post { Status }
import ./state { State }
import ./viewpoint { Viewpoint, viewpoint_of }

// `working` is empty if the post is unconverted.
pub data PostDetails {
  listing: Listing,
  status: Status,
  posted_at: Moment,
  terms: Terms,
  working: List<Part>,
  pairs: List<Pair>,
}

// `comparison` is none if a rate is missing, which the verdict then names.
pub data PairDetails { pair: Pair, comparison: Comparison? }

// Returns none if there's no such post, or it's someone else's and has ended.
export query of_post(user: User, db: State, now: Now, id: Text) -> PostDetails? {
  (signed, reader) = (try access.visible_post(db, user, now, id), try viewpoint_of(db, user, now))
  listing = Listing(db, reader, signed)
  pairs = if signed.post.is_live(now) {
    pairs_with(reader, listing, live_listings(db, user, reader))
  } else {
    []
  }

  PostDetails {
    listing,
    status: signed.post.status(now),
    posted_at: signed.post.posted_at,
    terms: reader.terms,
    working: explain(reader.sheet, signed.post.ticket, reader.terms) catch _ { [] },
    pairs,
  }
}

// Returns none unless they're a live bid and a live offer for one month.
export query of_pair(
  user: User,
  db: State,
  now: Now,
  bid_id: Text,
  offer_id: Text,
) -> PairDetails? {
  bid = try access.visible_post(db, user, now, bid_id)
  offer = try access.visible_post(db, user, now, offer_id)
  if not matching.are_candidates(bid.post, offer.post, now) { return none }

  reader = try viewpoint_of(db, user, now)
  pair = Pair(reader, Listing(db, reader, bid), Listing(db, reader, offer))
  comparison = compare(
    reader.sheet,
    bid.post.ticket,
    offer.post.ticket,
    reader.terms.basis(),
  ) catch _ {
    return PairDetails { pair, comparison: none }
  }

  PairDetails { pair, comparison }
}

// Says how a ticket would compare with the other side of its month, before it's posted.
export query preview(user: User, db: State, now: Now, ticket: Ticket) -> List<Pair> {
  reader = viewpoint_of(db, user, now) else return []
  unposted = Listing {
    id: "",
    ticket,
    author: "",
    is_mine: true,
    figure: figure_of(reader, ticket),
  }

  pairs_with(reader, unposted, live_listings(db, user, reader))
}

fn live_listings(db: State, user: User, reader: Viewpoint) -> List<Listing> {
  access.live_posts(db, user, reader.now).map(signed => Listing(db, reader, signed))
}
