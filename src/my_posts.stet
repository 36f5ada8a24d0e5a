// A trader's own posts, past and present.
import fields
import extra/data_table { Query, ServerPage }
import server/backend { Now, User }
import ../share/ticket { Ticket }
import ./access
import ./post { Status }
import ./state { State }

pub data OwnPost { key id: Text, ticket: Ticket, posted_at: Moment, status: Status }

pub OwnPost is fields.Fields

export query list(user: User, db: State, now: Now, query: Query) -> ServerPage<OwnPost> {
  page = query.page_of(access.own_post_ids(db, user, now))
  rows = page.rows.filter_map(id => {
    saved = try access.visible_post(db, user, now, id)?.post
    some(OwnPost {
      id,
      ticket: saved.ticket,
      posted_at: saved.posted_at,
      status: saved.status(now),
    })
  })

  ServerPage { rows, total: page.total, query: page.query }
}
