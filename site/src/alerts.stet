// Tells a trader who has the board open when one of their own posts is met.
import tab
import widgets/toasts
import ../../src/board { Board }
import ../../src/listings { Listing }
import ./connection

// A toast that says "meets" is a flag, so one that's already up has to be hidden in an outage.
// style.css can only tell toasts apart by their kind, so give this kind to no other.
const meets_kind: toasts.Kind = :info

// All of the page's toasts. The layout draws this once.
pub view Toasts() {
  <toasts.ToastList class.hides-meets={connection.is_out_of_date}/>
}

fn met_posts(shown: Board) -> List<Listing> {
  shown.books
    .flat_map(book => book.bids + book.offers)
    .filter(listing => listing.is_mine and listing.meets > 0)
}

pub view Alerts(shown: Board) {
  live met = met_posts(shown)
  var announced = met_posts(shown).map(listing => listing.id)

  task announce {
    run while not connection.is_out_of_date
    restart on @met

    for listing in @met {
      if @announced.has(listing.id) { continue }
      said = listing.ticket
      toasts.show(
        "Your {said.side.name} of {said.label()} meets {said.side.opposite().with_article}.",
        kind: meets_kind,
        duration: 20s,
      )
    }

    @announced = @met.map(listing => listing.id)
  }

  // A hidden tab stops following changes, and that's when the count in its title matters most.
  task watch_while_hidden {
    run while not tab.visible

    loop {
      await sleep(30s)
      Server.refresh()
    }
  }

  if not @met.is_empty() and not connection.is_out_of_date {
    <title>"({@met.size} met) Board · Soybean Desk"</title>
  }
}
