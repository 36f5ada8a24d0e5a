// Why a bid and an offer meet, or don't.
import ../../share/ticket { month_label }
import ../../src/arithmetic { Comparison }
import ../../src/details
import ./board_screen { BoardLayout }
import ./connection
import ./flags { Party }
import ./sheets { BoardSheet, StepLine, Working }

view PairSheet(bid_id: Text, offer_id: Text) at "/pairs/{bid_id}/{offer_id}" in BoardLayout {
  live found = await Server.details.of_pair(bid_id, offer_id)
  live title = if @found is some(shown) {
    "Bid and offer for {month_label(shown.pair.bid.ticket.month)}"
  } else {
    "Not on the board"
  }

  <BoardSheet title={@title}>
    if @found is some(shown) {
      <div class="pair" class.unmet={not shown.pair.verdict.is_met or connection.is_out_of_date}>
        if not connection.is_out_of_date { <strong>{shown.pair.verdict.text}</strong> }
        <a href="/posts/{bid_id}"><Party listing={shown.pair.bid}/></a>
        <a href="/posts/{offer_id}"><Party listing={shown.pair.offer}/></a>
      </div>

      // The arithmetic ends in the margin, which is as good as a verdict.
      if not connection.is_out_of_date { <Arithmetic found={shown.comparison}/> }
    } else {
      <p class="empty">"One of these posts has expired or been withdrawn."</p>
    }
  </BoardSheet>
}

view Arithmetic(found: Comparison?) {
  if found is some(comparison) {
    <h3>"The offer, delivered on the bid's terms"</h3>
    <Working parts={comparison.delivery}>
      for step in comparison.margin key step.title { <StepLine step={step}/> }
    </Working>
  } else {
    <p class="muted">"These two can't be compared until the desk head adds that figure."</p>
  }
}
