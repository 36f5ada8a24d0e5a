// One post or one pair in full, with its arithmetic.
import server/backend { Now, User }
import ../share/terms { Terms }
import ../share/ticket { Ticket }
import ./access { SignedPost }
import ./arithmetic { Comparison, Part, compare, explain }
import ./countering { Counter, counter_to }
import ./listings { Listing, figure_of }
import ./matching { prices_meet, should_flag, should_flag_either }
import ./monthly { is_over }
import ./pairs { Pair, faces, pairs_with }
import ./post { Post, Status }
import ./posts { can_post, check_ticket }
import ./proofs/lists { filter_twice, same_picks }
import ./month_factors { MonthFactors }
import ./rates
import ./reading
import ./state { State }
import ./viewpoint { Viewpoint, viewpoint_of }

part proofs/details

// `working` is empty if the post is unconverted. `counter` is only for a colleague's post.
pub data PostDetails {
  listing: Listing,
  status: Status,
  is_month_over: Bool,
  posted_at: Moment,
  terms: Terms,
  working: List<Part>,
  pairs: List<Pair>,
  counter: Counter?,
}

// `comparison` is none if a rate is missing, which the verdict then names.
pub data PairDetails { pair: Pair, comparison: Comparison? }

// A ticket that can't be posted would never be live, so it meets nothing.
pub type Preview = compared(List<Pair>) | refused(reason: Text)

// Returns none if there's no such post, or it's someone else's and has ended.
export query of_post(user: User, db: State, now: Now, id: Text) -> PostDetails? {
  spec asked_for = access.visible_post(db, user, now, id)
  claim succeeds
    and (result is none) == (asked_for is none or reading.terms_of(db, user.id) is none)
  claim if succeeds and result is some(shown) and asked_for is some(own) {
    factors = rates.factors_for(db, own.post.ticket.month, now)
    has_right_flags(shown.pairs, own.post, access.live_posts(db, user, now), factors, now)
  }

  // It shows the post that was asked for, at the price that the board gives it.
  claim if succeeds and result is some(shown) {
    shown.listing.ticket == asked_for?.post.ticket
      and viewpoint_of(db, user, shown.listing.ticket.month, now) is some(viewpoint)
      and shown.terms == viewpoint.terms
      and shown.listing.figure == figure_of(viewpoint, shown.listing.ticket)
  }

  // Only a colleague's live post can be answered, and that's at its own month's figures.
  claim if succeeds and result is some(shown) and asked_for is some(found) {
    if found.author_id == user.id {
      shown.counter is none
    } else {
      factors = rates.factors_for(db, found.post.ticket.month, now)
      found.post.is_live(now)
        and shown.counter == counter_to(factors, found.post.ticket, shown.terms)
    }
  }

  signed = try access.visible_post(db, user, now, id)
  reader = try viewpoint_of(db, user, signed.post.ticket.month, now)
  listing = Listing(db, reader, signed)
  pairs = if signed.post.is_live(now) { pairs_on_board(db, user, reader, listing) } else { [] }

  PostDetails {
    listing,
    status: signed.post.status(now),
    is_month_over: is_over(signed.post.ticket.month, now),
    posted_at: signed.post.posted_at,
    terms: reader.terms,
    working: explain(reader.factors, signed.post.ticket, reader.terms) catch _ { [] },
    pairs,
    counter: if listing.is_mine {
      none
    } else {
      counter_to(reader.factors, signed.post.ticket, reader.terms)
    },
  }
}

// Returns none unless they're a live bid and a live offer for one month.
export query of_pair(
  user: User,
  db: State,
  now: Now,
  bid_id: Text,
  offer_id: Text,
) -> PairDetails? {
  claim if succeeds and reading.terms_of(db, user.id) is not none {
    (result?.pair.verdict.is_met == true)
      == (access.live_post(db, bid_id, now) is some(buying)
        and access.live_post(db, offer_id, now) is some(selling)
        and should_flag(
          rates.factors_for(db, buying.post.ticket.month, now),
          buying.post,
          selling.post,
          now,
        ))
  }

  bid = try access.visible_post(db, user, now, bid_id)
  offer = try access.visible_post(db, user, now, offer_id)
  if not matching.are_candidates(bid.post, offer.post, now) { return none }

  reader = try viewpoint_of(db, user, bid.post.ticket.month, now)
  pair = Pair(reader, Listing(db, reader, bid), Listing(db, reader, offer))
  comparison = compare(
    reader.factors,
    bid.post.ticket,
    offer.post.ticket,
    reader.terms.basis(),
  ) catch _ {
    return PairDetails { pair, comparison: none }
  }

  PairDetails { pair, comparison }
}

// Says how a ticket would compare with the other side of its month, before it's posted.
export query preview(user: User, db: State, now: Now, ticket: Ticket) -> Preview {
  claim succeeds and (result is :compared(_)) == can_post(db, ticket, now)
  claim if succeeds and result is :compared(shown) {
    has_right_flags(
      shown,
      Post { ticket, posted_at: now },
      access.live_posts(db, user, now),
      rates.factors_for(db, ticket.month, now),
      now,
    )
  }

  check_ticket(db, ticket, now) catch refusal { return :refused(refusal.message) }

  // Someone whose unit or place was removed has no terms, but can still reprice from My posts.
  terms = reading.terms_of(db, user.id) else ticket.terms()
  reader = Viewpoint(db, user, terms, ticket.month, now)
  unposted = Listing {
    id: "",
    ticket,
    author: "",
    is_mine: true,
    figure: figure_of(reader, ticket),
  }

  :compared(pairs_on_board(db, user, reader, unposted))
}

fn pairs_on_board(db: State, user: User, reader: Viewpoint, listing: Listing) -> List<Pair> {
  claim every post: Post {
    if post.ticket == listing.ticket and post.is_live(reader.now) {
      has_right_flags(
        result,
        post,
        access.live_posts(db, user, reader.now),
        reader.factors,
        reader.now,
      )
    }
  }

  // The reader's figures are for this month alone, and `pairs_with` drops any other month's posts.
  live = access.live_posts(db, user, reader.now)
  others = live.map(signed => Listing(db, reader, signed))
  pairs = pairs_with(reader, listing, others)
  prove every post: Post {
    if post.ticket == listing.ticket and post.is_live(reader.now) {
      has_right_flags(pairs, post, live, reader.factors, reader.now)
    }
  } by {
    sound_pairs_have_right_flags(pairs, post, live, others, reader.factors, reader.now)
  }

  pairs
}

// ## For claims

// Whether the posts that are flagged against `post` are just those of `live` that should be, once
// each.
spec fn has_right_flags(
  pairs: [Pair],
  post: Post,
  live: [SignedPost],
  factors: MonthFactors,
  now: Moment,
) -> Bool {
  is_permutation(
    pairs.filter(pair => pair.verdict.is_met).map(pair => pair.on(post.ticket.side.opposite()).id),
    live.filter(other => should_flag_either(factors, post, other.post, now)).map(other => other.id),
  )
}
