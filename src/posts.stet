// Posting and withdrawing bids and offers.
import calls
import server/backend { Tx, User }
import server/private_rows { Private }
import ../share/ticket { Ticket }
import ./access { SignedPost, live_post, saved_post }
import ./catalog
import ./post { Post, check_dates, has_good_dates }
import ./state { State }

// Returns the new post's id.
export mutation add(user: User, edit db: State, edit tx: Tx, ticket: Ticket) -> Text {
  claim succeeds == can_post(old db, ticket, old tx.now)
  claim if succeeds { was_posted(db, result, user, ticket, tx.now) }
  claim if succeeds {
    (old db).posts.row(result) is none and db.posts.differs_only_at(old db.posts, result)
  }

  check_ticket(db, ticket, tx.now)

  id = tx.new_id()
  db.posts.insert(id, Private(user.id, Post { ticket, posted_at: tx.now }))
  id
}

pub fn check_ticket(db: State, ticket: Ticket, now: Moment) {
  claim succeeds == can_post(db, ticket, now)

  if ticket.price.amount == 0 {
    fail calls.invalid("Enter a price above 0.", field: "price.amount")
  }

  catalog.check_place(db, ticket.place)
  catalog.check_unit(db, ticket.price.unit)
  check_dates(ticket, now)
}

// A post never changes, so its id says all that its author saw.
export mutation withdraw(user: User, edit db: State, edit tx: Tx, id: Text) {
  claim succeeds == can_withdraw(old db, user, id)
  claim if succeeds {
    was_withdrawn(old db, db, id) and db.posts.differs_only_at(old db.posts, id)
  }

  saved = access.post_to_withdraw(db, user, tx.now, id)

  // If it was replaced, a newer post is live, so this mustn't seem to have worked.
  if saved.is_withdrawn {
    fail calls.invalid("That post has already been withdrawn or replaced.")
  }

  db.posts.put(id, Private(user.id, Post { ..saved, is_withdrawn: true }))
}

// Withdraws a post and adds another in one change, so the board never shows both, or neither.
export mutation replace(user: User, edit db: State, edit tx: Tx, id: Text, ticket: Ticket) -> Text {
  // A post is replaced at most once, whether or not it has expired.
  claim succeeds == (can_withdraw(old db, user, id) and can_post(old db, ticket, old tx.now))
  claim if succeeds {
    was_withdrawn(old db, db, id) and was_posted(db, result, user, ticket, tx.now)
  }

  withdraw(user, edit db, edit tx, id)
  add(user, edit db, edit tx, ticket)
}

// ## For claims

pub spec fn can_post(db: State, ticket: Ticket, now: Moment) -> Bool {
  ticket.price.amount > 0
    and db.places.row(ticket.place) is not none
    and db.units.row(ticket.price.unit) is not none
    and has_good_dates(ticket, now)
}

spec fn was_posted(db: State, id: Str, author: User, ticket: Ticket, now: Moment) -> Bool {
  live_post(db, id, now)
    == SignedPost { id, author_id: author.id, post: Post { ticket, posted_at: now } }
}

spec fn can_withdraw(db: State, user: User, id: Str) -> Bool {
  saved_post(db, id) is some(signed)
    and signed.author_id == user.id
    and not signed.post.is_withdrawn
}

spec fn was_withdrawn(before: State, after: State, id: Str) -> Bool {
  saved_post(before, id) is some(signed)
    and saved_post(after, id)
      == SignedPost { ..signed, post: Post { ..signed.post, is_withdrawn: true } }
}
