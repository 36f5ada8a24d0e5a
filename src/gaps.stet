// Tells a desk head which missing figures keep a colleague from reading a live post.
import server/backend { Now, User }
import ../share/terms { Terms }
import ../share/ticket { Ticket }
import ./access
import ./rate_sheet { Missing, RateSheet }
import ./rates
import ./reading
import ./restating { restate }
import ./state { database }

pub data Gap { key label: Text, post_count: Int }

export query list(user: User, now: Now) -> List<Gap> {
  access.check_is_head(user)
  on_desk = database.members().list().items.filter(member => not member.disabled)
  readers = on_desk.filter_map(member => reading.terms_of(database.state(), member.id))
  tickets = access.live_posts(database.state(), user, now).map(signed => signed.post.ticket)
  find_gaps(rates.sheet(database.state()), tickets, readers)
}

// The figure that holds up the most posts comes first.
fn find_gaps(sheet: RateSheet, tickets: [Ticket], readers: [Terms]) -> List<Gap> {
  var held_up = Map<Missing, Set<Size>>()
  for position, said in tickets {
    for reader in readers {
      _ = restate(sheet, said.side, said.price, said.place, reader) catch missing {
        _ = held_up.get_or_insert(missing, Set()).add(position)
      }
    }
  }

  held_up
    .map((missing, positions) => Gap { label: missing.label(), post_count: positions.size })
    .sorted_by(gap => -gap.post_count)
}
