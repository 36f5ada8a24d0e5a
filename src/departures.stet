// Which live posts are by someone who has left the desk.
import server/backend { Now, User }
import ./access
import ./state { database }

// This isn't part of the board's query, because one that reads accounts is only run every 2
// seconds, and new prices have to show at once.
export query post_ids(user: User, now: Now) -> List<Text> {
  accounts = database.members()
  access.live_posts(database.state(), user, now)
    .filter(signed => accounts.get(signed.author_id)?.disabled == true)
    .map(signed => signed.id)
}
