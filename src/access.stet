// Who may read and withdraw a post. Posts are saved as private rows, and no export can look inside
// one except through `read_post`. What's only for a desk head takes `Staff`.
import calls
import server/backend { User }
import server/private_rows { Private }
import ./post { Post }
import ./roles
import ./state { State }

pub data SignedPost { id: Text, author_id: Text, post: Post }

// Everyone on the desk may read a live post, but only its author may read one that has ended.
pub fn read_post(user: User, now: Moment, stored: Private<Post>) -> Post? {
  claim if result is some(shown) and stored.owner != user.id {
    not shown.is_withdrawn and now < shown.ticket.expires_at
  }

  // Nothing else is hidden, and what's shown is what was saved.
  claim if result is not none { result == inside(stored) }
  claim if stored.owner == user.id or inside(stored)?.is_live(now) == true { result is not none }

  saved = try stored.read(private_rows.read_as(stored.owner))
  if stored.owner == user.id or saved.is_live(now) { saved } else { none }
}

pub fn visible_post(db: State, user: User, now: Moment, id: Str) -> SignedPost? {
  claim if live_post(db, id, now) is not none { result == live_post(db, id, now) }

  stored = try db.posts.get(id)
  SignedPost { id, author_id: stored.owner, post: try read_post(user, now, stored) }
}

// Returns the desk's live posts, oldest first.
pub fn live_posts(db: State, user: User, now: Moment) -> List<SignedPost> {
  claim every signed in result { live_post(db, signed.id, now) == signed }
  claim every id: Text {
    if live_post(db, id, now) is some(signed) { result.has(signed) }
  }

  claim every later in 0..result.size {
    every earlier in 0..later { result[earlier].id < result[later].id }
  }

  ids = live_ids(db, now).keys().sorted()
  ids.map(id => visible_post(db, user, now, id) else panic("anyone may read a live post"))
}

fn live_ids(db: State, now: Moment) -> Set<Text> {
  claim every id: Text { result.has(id) == (live_post(db, id, now) is not none) }

  Set.of(db.posts.all_by(it => it.live_until).after(now).keys())
}

// The live ones come first, and then the rest. Each group has its newest first.
pub fn own_post_ids(db: State, user: User, now: Moment) -> List<Text> {
  live = live_ids(db, now)
  db.posts
    .all_with_key(it => it.author, user.id)
    .reversed()
    .keys()
    .sorted_by(id => not live.has(id))
}

pub fn SignedPost.is_by(self, user_id: Str) -> Bool { @author_id == user_id }

pub fn post_to_withdraw(db: State, user: User, now: Moment, id: Str) -> Post {
  signed =
    visible_post(db, user, now, id) else fail calls.not_found("That post isn't on the board.")
  if not signed.is_by(user.id) { fail calls.forbidden("Only its author can withdraw a post.") }
  signed.post
}

// For an export that reads posts, and so takes a `User`.
pub fn check_is_head(user: User) {
  if roles.with_rank(user.role) != :head { fail calls.forbidden("That's only for a desk head.") }
}

// ## For claims

pub spec fn saved_post(db: State, id: Str) -> SignedPost? {
  stored = try db.posts.row(id)
  SignedPost { id, author_id: stored.owner, post: try inside(stored) }
}

pub spec fn live_post(db: State, id: Str, now: Moment) -> SignedPost? {
  signed = try saved_post(db, id)
  if signed.post.is_live(now) { signed } else { none }
}

spec fn inside(stored: Private<Post>) -> Post? { stored.read(private_rows.read_as(stored.owner)) }
