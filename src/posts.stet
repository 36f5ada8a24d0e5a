// Posting and withdrawing bids and offers.
import calls
import server/backend { Tx, User }
import server/private_rows { Private }
import ../share/ticket { Ticket }
import ./access
import ./catalog
import ./post { Post, check_dates }
import ./state { State }

// Returns the new post's id.
export mutation add(user: User, edit db: State, edit tx: Tx, ticket: Ticket) -> Text {
  if ticket.price.amount == 0 {
    fail calls.invalid("Enter a price above 0.", field: "price.amount")
  }

  catalog.check_place(db, ticket.place)
  catalog.check_unit(db, ticket.price.unit)
  check_dates(ticket, tx.now)

  id = tx.new_id()
  db.posts.insert(id, Private(user.id, Post { ticket, posted_at: tx.now }))
  id
}

// A post never changes, so its id says all that its author saw.
export mutation withdraw(user: User, edit db: State, edit tx: Tx, id: Text) {
  saved = access.post_to_withdraw(db, user, tx.now, id)
  match saved.status(tx.now) {
    :live => db.posts.put(id, Private(user.id, Post { ..saved, is_withdrawn: true }))
    :expired => {}

    // If it was replaced, a newer post is live, so this mustn't seem to have worked.
    :withdrawn => fail calls.invalid("That post has already been withdrawn or replaced.")
  }
}

// Withdraws a post and adds another in one change, so the board never shows both, or neither.
export mutation replace(user: User, edit db: State, edit tx: Tx, id: Text, ticket: Ticket) -> Text {
  withdraw(user, edit db, edit tx, id)
  add(user, edit db, edit tx, ticket)
}
