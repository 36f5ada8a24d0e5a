// The name on a post, wherever it shows.
import ../../src/departures
import ../../src/listings { Listing }

// All the names on a screen share one request.
pub view Author(listing: Listing) {
  live left_behind = Server.departures.post_ids()

  {listing.author}
  if @left_behind is some(ids) and ids.has(listing.id) {
    " " <span class="badge">"Left the desk"</span>
  }
}
