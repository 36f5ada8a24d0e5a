// Posting and withdrawing bids and offers.
import calls
import time { YearMonth }
import server/backend { Tx, User }
import server/private_rows { Private }
import ../share/ticket { Ticket, month_label }
import ./access { SignedPost, live_post, saved_post }
import ./catalog
import ./post { Post, check_dates, has_good_dates, max_live_per_month }
import ./state { State }

// Returns the new post's id.
export mutation add(user: User, edit db: State, edit tx: Tx, ticket: Ticket) -> Text {
  spec has_room = count_beside(old db, user, old tx.now, ticket, none) < 50
  claim succeeds == (can_post(old db, ticket, old tx.now) and has_room)
  claim if succeeds { was_posted(db, result, user, ticket, tx.now) }
  claim if succeeds {
    (old db).posts.row(result) is none and db.posts.differs_only_at(old db.posts, result)
  }

  check_room(count_beside(db, user, tx.now, ticket, none), ticket.month)
  insert(user, edit db, edit tx, ticket)
}

fn insert(user: User, edit db: State, edit tx: Tx, ticket: Ticket) -> Text {
  check_ticket(db, ticket, tx.now)
  id = tx.new_id()
  db.posts.insert(id, Private(user.id, Post { ticket, posted_at: tx.now }))
  id
}

// Counts the author's live posts that would share a month with this ticket.
fn count_beside(db: State, author: User, now: Moment, ticket: Ticket, replaced_id: Str?) -> Int {
  access.live_posts(db, author, now).count(signed => {
    signed.is_by(author.id)
      and signed.post.ticket.month == ticket.month
      and signed.id != replaced_id
  })
}

fn check_room(count: Int, month: YearMonth) {
  if count >= max_live_per_month {
    fail calls.invalid(
      "You already have {count} live posts for {month_label(month)}. Withdraw one first."
    )
  }
}

pub fn check_ticket(db: State, ticket: Ticket, now: Moment) {
  claim succeeds == can_post(db, ticket, now)

  if ticket.price.amount == 0 {
    fail calls.invalid("Enter a price above 0.", field: "price.amount")
  }

  catalog.check_place(db, ticket.place)
  catalog.check_unit(db, ticket.price.unit)
  check_dates(ticket, now)
}

// A post never changes, so its id says all that its author saw.
export mutation withdraw(user: User, edit db: State, edit tx: Tx, id: Text) {
  claim succeeds == can_withdraw(old db, user, id)
  claim if succeeds {
    was_withdrawn(old db, db, id) and db.posts.differs_only_at(old db.posts, id)
  }

  saved = access.post_to_withdraw(db, user, tx.now, id)

  // If it was replaced, a newer post is live, so this mustn't seem to have worked.
  if saved.is_withdrawn {
    fail calls.invalid("That post has already been withdrawn or replaced.")
  }

  db.posts.put(id, Private(user.id, Post { ..saved, is_withdrawn: true }))
}

// Withdraws a post and adds another in one change, so the board never shows both, or neither.
export mutation replace(user: User, edit db: State, edit tx: Tx, id: Text, ticket: Ticket) -> Text {
  spec has_room = count_beside(old db, user, old tx.now, ticket, id) < 50

  // A post is replaced at most once, whether or not it has expired.
  claim succeeds
    == (can_withdraw(old db, user, id) and can_post(old db, ticket, old tx.now) and has_room)
  claim if succeeds {
    was_withdrawn(old db, db, id) and was_posted(db, result, user, ticket, tx.now)
  }

  claim every other: Text {
    if succeeds and other != id and other != result {
      identical(db.posts.row(other), (old db).posts.row(other))
    }
  }

  check_room(count_beside(db, user, tx.now, ticket, id), ticket.month)
  withdraw(user, edit db, edit tx, id)
  insert(user, edit db, edit tx, ticket)
}

// ## For claims

pub spec fn can_post(db: State, ticket: Ticket, now: Moment) -> Bool {
  ticket.price.amount > 0
    and db.places.row(ticket.place) is not none
    and db.units.row(ticket.price.unit) is not none
    and has_good_dates(ticket, now)
}

spec fn was_posted(db: State, id: Str, author: User, ticket: Ticket, now: Moment) -> Bool {
  live_post(db, id, now)
    == SignedPost { id, author_id: author.id, post: Post { ticket, posted_at: now } }
}

spec fn can_withdraw(db: State, user: User, id: Str) -> Bool {
  saved_post(db, id) is some(signed)
    and signed.author_id == user.id
    and not signed.post.is_withdrawn
}

spec fn was_withdrawn(before: State, after: State, id: Str) -> Bool {
  saved_post(before, id) is some(signed)
    and saved_post(after, id)
      == SignedPost { ..signed, post: Post { ..signed.post, is_withdrawn: true } }
}
