// Lemmas for the flags on a post's sheet and a ticket's preview.
part of details

proof fn sound_pairs_have_right_flags(
  pairs: [Pair],
  post: Post,
  live: [SignedPost],
  others: [Listing],
  factors: MonthFactors,
  now: Moment,
) {
  spec side = post.ticket.side

  require post.is_live(now) and others.size == live.size
  require every at, signed in live {
    signed.post.is_live(now)
      and others[at].id == signed.id
      and others[at].ticket == signed.post.ticket
  }

  require every pair in pairs {
    pair.on(side).ticket == post.ticket and pair.is_sound(factors)
  }

  require is_permutation(
    pairs.map(pair => pair.on(side.opposite())),
    others.filter(other => faces(post.ticket, other.ticket)),
  )

  claim has_right_flags(pairs, post, live, factors, now)

  faced = pairs.map(pair => pair.on(side.opposite()))
  facing = others.filter(other => faces(post.ticket, other.ticket))

  // The two lists have the same posts, and still do once those that don't meet are left out.
  permutation_filter(faced, facing, other => is_met_by(factors, post.ticket, other.ticket))
  flagged = faced.filter(other => is_met_by(factors, post.ticket, other.ticket))
  meeting = facing.filter(other => is_met_by(factors, post.ticket, other.ticket))
  permutation_map(flagged, meeting, other => other.id)
  same_picks(
    faced,
    other => is_met_by(factors, post.ticket, other.ticket),
    other => other.id,
    pairs,
    pair => pair.verdict.is_met,
    pair => pair.on(side.opposite()).id,
  )
  filter_twice(
    others,
    other => faces(post.ticket, other.ticket),
    other => is_met_by(factors, post.ticket, other.ticket),
  )
  same_picks(
    others,
    other => faces(post.ticket, other.ticket) and is_met_by(factors, post.ticket, other.ticket),
    other => other.id,
    live,
    other => should_flag_either(factors, post, other.post, now),
    other => other.id,
  )
}

spec fn is_met_by(factors: MonthFactors, own: Ticket, other: Ticket) -> Bool {
  if own.side is :bid { prices_meet(factors, own, other) } else { prices_meet(factors, other, own) }
}
