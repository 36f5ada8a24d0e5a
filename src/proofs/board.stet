// Lemmas for the board's rows.
part of board

proof fn ranked_rows_show_posts(
  rows: [Listing],
  side: Side,
  listed: [Listing],
  reader: Viewpoint,
  posts: [SignedPost],
) {
  require listed.size == posts.size
  require every at, signed in posts { shows(listed[at], signed, reader, posts) }
  require is_permutation(rows, listed.filter(row => row.ticket.side == side))
  claim lists_side(rows, side, posts)
  claim every row in rows {
    any signed in posts { shows(row, signed, reader, posts) }
  }

  permutation_map(rows, listed.filter(row => row.ticket.side == side), row => row.id)
  same_picks(
    listed,
    row => row.ticket.side == side,
    row => row.id,
    posts,
    signed => signed.post.ticket.side == side,
    signed => signed.id,
  )
}

proof fn marked_rows_show_posts(
  rows: [Listing],
  side: Side,
  unmarked: [Listing],
  reader: Viewpoint,
  posts: [SignedPost],
) {
  require only_marks_differ(rows, unmarked) and lists_side(unmarked, side, posts)
  require every row in unmarked {
    any signed in posts { shows(row, signed, reader, posts) }
  }

  claim identical(rows.map(row => row.ticket), unmarked.map(row => row.ticket))
  claim lists_side(rows, side, posts)
  claim every row in rows {
    any signed in posts { shows(row, signed, reader, posts) }
  }

  prove identical(rows.map(row => row.id), unmarked.map(row => row.id))
}
