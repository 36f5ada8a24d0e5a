// The flags on bids and offers that meet.
import icons { Icon }
import ../../share/terms { Side }
import ../../src/board { Book }
import ../../src/listings { Listing }
import ../../src/pairs { Pair }
import ./authors { Author }
import ./connection

pub view Flag(children: view()) {
  if connection.is_out_of_date { return }
  <span class="flag"><Icon name={icons.flag}/>children()</span>
}

pub view MeetingPairs(book: Book) {
  if connection.is_out_of_date { return }
  <PairCards pairs={book.pairs}/>

  unshown = book.pair_count - book.pairs.size

  if unshown > 0 {
    <p class="muted">
      "{unshown.with_noun("more pair meets", "more pairs meet")}. Open a flagged post to see all of its own."
    </p>
  }
}

// `hidden_side` is for a list of one post's pairs, which needn't repeat that post.
pub view PairCards(pairs: [Pair], hidden_side: Side? = none) {
  <ul class="pairs">
    for pair in pairs key (pair.bid.id, pair.offer.id) {
      <li>
        <a
          class="pair"
          class.unmet={not pair.verdict.is_met}
          href="/pairs/{pair.bid.id}/{pair.offer.id}"
        >
          <strong>
            if pair.verdict.is_met { <Icon name={icons.flag}/> } {pair.verdict.text}
          </strong>
          if hidden_side != :bid { <Party listing={pair.bid}/> }
          if hidden_side != :offer { <Party listing={pair.offer}/> }
        </a>
      </li>
    }
  </ul>
}

pub view Party(listing: Listing) {
  live said = listing.ticket

  <span class="party {@said.side.name}">
    <b>{@said.side.title}</b> " "
    <span>
      "{@said.price.label()} at {@said.place} " <small>"· " <Author listing={listing}/></small>
    </span>
  </span>
}
