// The flags on bids and offers that meet.
import icons { Icon }
import ../../src/board { Book, Pair }
import ../../src/listings { Listing }

pub view Flag(children: view()) {
  <span class="flag"><Icon name={icons.flag}/>children()</span>
}

pub view MeetingPairs(book: Book) {
  <ul class="pairs">
    for pair in book.pairs key (pair.bid.id, pair.offer.id) { <PairCard pair={pair}/> }
  </ul>

  unshown = book.pair_count - book.pairs.size

  if unshown > 0 {
    <p class="muted">
      "{unshown.with_noun("more pair meets", "more pairs meet")}. Open a flagged post to see all of its own."
    </p>
  }
}

view PairCard(pair: Pair) {
  <li>
    <div class="pair">
      <strong><Icon name={icons.flag}/>{pair.verdict.text}</strong>
      <Party listing={pair.bid}/>
      <Party listing={pair.offer}/>
    </div>
  </li>
}

view Party(listing: Listing) {
  live said = listing.ticket

  <span class="party {@said.side.name}">
    <b>{@said.side.title}</b> " "
    <span>"{@said.price.label()} at {@said.place} " <small>"· {listing.author}"</small></span>
  </span>
}
