// Lemmas for the board's rows.
part of board

proof fn ranked_rows_show_posts(
  rows: [Listing],
  side: Side,
  listed: [Listing],
  reader: Viewpoint,
  posts: [SignedPost],
) {
  require listed.size == posts.size
  require every at, signed in posts { shows(listed[at], signed, reader, posts) }
  require is_permutation(rows, listed.filter(row => row.ticket.side == side))
  claim lists_side(rows, side, posts)
  claim every row in rows {
    any signed in posts { shows(row, signed, reader, posts) }
  }

  permutation_map(rows, listed.filter(row => row.ticket.side == side), row => row.id)
  same_picks(
    listed,
    row => row.ticket.side == side,
    row => row.id,
    posts,
    signed => signed.post.ticket.side == side,
    signed => signed.id,
  )
}
