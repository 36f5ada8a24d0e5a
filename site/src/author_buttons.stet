// What its author can do to a live post.
import widgets/dialog
import ../../share/ticket { Ticket }
import ../../src/posts
import ./ticket_form { open_ticket }

pub view AuthorButtons(id: Text, said: Ticket) {
  action withdraw() {
    skip if running

    question = "Withdraw your {said.side.name}?"
    if await dialog.confirm(
      question,
      detail: said.label(),
      accept: "Withdraw it",
      is_destructive: true,
    ) {
      await Server.posts.withdraw(id)
    }
  }

  <div class="row end author-buttons">
    <button
      class="small"
      aria-label="Reprice {said.label()}"
      on.click={open_ticket(:replacing(id, said))}
    >
      "Reprice"
    </button>
    <button class="small" aria-label="Withdraw {said.label()}" on.click={withdraw()}>
      "Withdraw"
    </button>
  </div>
}
