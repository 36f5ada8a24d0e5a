// How a ticket compares with the board as it's typed, which gives away a wrong unit or currency.
import ../../share/ticket { Ticket, month_label }
import ../../src/details
import ./connection { OutOfDateNotice }
import ./flags { Party }

pub view TicketPreview(said: Ticket?) {
  <div class="preview" role="status">
    match said {
      _ if connection.is_out_of_date => <OutOfDateNotice/>
      some(complete) => <Nearest said={complete}/>
      none => <p class="muted">
        "Enter a price and a month to see how it compares with the board."
      </p>
    }
  </div>
}

view Nearest(said: Ticket) {
  live found = Server.details.preview(said)

  if @found is some(:refused(reason)) {
    <p class="muted">"This can't be compared with the board yet. {reason}"</p>
  }

  some(:compared(compared)) = @found else return
  other_side = said.side.opposite().name

  if compared.first() is some(nearest) {
    met = compared.count(pair => pair.verdict.is_met)
    <small class="muted">
      if met > 0 {
        "This would meet {met.with_noun(other_side, "{other_side}s")}"
      } else {
        "Against the nearest {other_side}"
      }
    </small>
    <div class="pair" class.unmet={not nearest.verdict.is_met}>
      <strong>{nearest.verdict.text}</strong>
      <Party listing={if said.side is :bid { nearest.offer } else { nearest.bid }}/>
    </div>
  } else {
    <p class="muted">"There are no {other_side}s for {month_label(said.month)} yet."</p>
  }
}
