// Lemmas for the flags on a post's sheet and a ticket's preview.
part of details

proof fn sound_pairs_have_right_flags(
  pairs: [Pair],
  post: Post,
  live: [SignedPost],
  others: [Listing],
  sheet: RateSheet,
  now: Moment,
) {
  spec side = post.ticket.side

  require post.is_live(now) and others.size == live.size
  require every at, signed in live {
    signed.post.is_live(now)
      and others[at].id == signed.id
      and others[at].ticket == signed.post.ticket
  }

  require every pair in pairs { pair.on(side).ticket == post.ticket and pair.is_sound(sheet) }
  require is_permutation(
    pairs.map(pair => pair.on(side.opposite())),
    others.filter(other => faces(post.ticket, other.ticket)),
  )

  claim has_right_flags(pairs, post, live, sheet, now)

  faced = pairs.map(pair => pair.on(side.opposite()))
  facing = others.filter(other => faces(post.ticket, other.ticket))
  permutation_filter(faced, facing, other => is_met_by(sheet, post.ticket, other.ticket))
  flagged = faced.filter(other => is_met_by(sheet, post.ticket, other.ticket))
  meeting = facing.filter(other => is_met_by(sheet, post.ticket, other.ticket))
  permutation_map(flagged, meeting, other => other.id)
  same_picks(
    faced,
    other => is_met_by(sheet, post.ticket, other.ticket),
    other => other.id,
    pairs,
    pair => pair.verdict.is_met,
    pair => pair.on(side.opposite()).id,
  )
  filter_twice(
    others,
    other => faces(post.ticket, other.ticket),
    other => is_met_by(sheet, post.ticket, other.ticket),
  )
  same_picks(
    others,
    other => faces(post.ticket, other.ticket) and is_met_by(sheet, post.ticket, other.ticket),
    other => other.id,
    live,
    other => should_flag_either(sheet, post, other.post, now),
    other => other.id,
  )
}

spec fn is_met_by(sheet: RateSheet, own: Ticket, other: Ticket) -> Bool {
  if own.side is :bid { prices_meet(sheet, own, other) } else { prices_meet(sheet, other, own) }
}

// Two lists that agree item by item give the same ids when they're filtered.
proof fn same_picks<A: Exact, B: Exact>(
  left: [A],
  keeps_left: fn(A) -> Bool,
  left_id: fn(A) -> Text,
  right: [B],
  keeps_right: fn(B) -> Bool,
  right_id: fn(B) -> Text,
) {
  require left.size == right.size
  require every at, item in left {
    keeps_left(item) == keeps_right(right[at]) and left_id(item) == right_id(right[at])
  }

  claim identical(left.filter(keeps_left).map(left_id), right.filter(keeps_right).map(right_id))

  last = left.size - 1
  if last >= 0 {
    same_picks(left[..last], keeps_left, left_id, right[..last], keeps_right, right_id)
  }
}

proof fn filter_twice<T: Exact>(items: [T], first: fn(T) -> Bool, second: fn(T) -> Bool) {
  claim identical(
    items.filter(first).filter(second),
    items.filter(item => first(item) and second(item)),
  )

  if items.size > 0 { filter_twice(items[..items.size - 1], first, second) }
}
