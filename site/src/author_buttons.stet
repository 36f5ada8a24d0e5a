// What its author can do to a live post.
import widgets/dialog
import ../../src/listings { Listing }
import ../../src/posts
import ./ticket_form { open_ticket }

pub view AuthorButtons(listing: Listing) {
  action withdraw() {
    skip if running

    question = "Withdraw your {listing.ticket.side.name}?"
    if await dialog.confirm(
      question,
      detail: listing.ticket.label(),
      accept: "Withdraw it",
      is_destructive: true,
    ) {
      await Server.posts.withdraw(listing.id)
    }
  }

  <div class="row end author-buttons">
    <button
      class="small"
      aria-label="Reprice {listing.ticket.label()}"
      on.click={open_ticket(:replacing(listing.id, listing.ticket))}
    >
      "Reprice"
    </button>
    <button class="small" aria-label="Withdraw {listing.ticket.label()}" on.click={withdraw()}>
      "Withdraw"
    </button>
  </div>
}
