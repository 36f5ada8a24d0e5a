// What its author can do to a live post.
import widgets/dialog
import ../../src/listings { Listing }
import ../../src/posts

pub view AuthorButtons(listing: Listing) {
  action withdraw() {
    skip if running

    question = "Withdraw your {listing.ticket.side.name}?"
    if await dialog.confirm(
      question,
      detail: listing.ticket.label(),
      accept: "Withdraw it",
      is_destructive: true,
    ) {
      await Server.posts.withdraw(listing.id)
    }
  }

  <div class="row end author-buttons">
    <button class="small" aria-label="Withdraw {listing.ticket.label()}" on.click={withdraw()}>
      "Withdraw"
    </button>
  </div>
}
