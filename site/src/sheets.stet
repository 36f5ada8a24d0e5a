// What the sheets that slide over the board share.
import icons { Icon }
import router
import widgets/dialog
import ../../src/arithmetic { Part, Step }
import ./connection { OutOfDateNotice }
import ./ticket_form

pub view BoardSheet(title: Str, children: view()) {
  // The newest dialog goes on top, so a sheet that comes while a ticket is open waits its turn.
  var is_waiting = ticket_form.is_ticket_open

  task stop_waiting {
    run while not ticket_form.is_ticket_open

    @is_waiting = false
  }

  if @is_waiting { return }
  <dialog.Sheet
    side={:right}
    class="board-sheet"
    aria-label={title}
    on.close={router.return_to("/")}
  >
    <div class="stack">
      <header class="row">
        <h2>{title}</h2>
        <button class="ghost icon end" aria-label="Close" on.click={router.return_to("/")}>
          <Icon name={icons.x}/>
        </button>
      </header>
      <OutOfDateNotice/>
      children()
    </div>
  </dialog.Sheet>
}

// `children` is the last line, which has the rounded answer.
pub view Working(parts: [Part], children: view()) {
  <div class="working">
    for part in parts key part.title {
      <h4>{part.title}</h4>
      for step in part.steps key step.title { <StepLine step={step}/> }
    }
    <div class="answer">children()</div>
  </div>
  <small class="muted">
    "A figure that ends in … has more digits, and all of them are carried."
  </small>
}

pub view StepLine(step: Step) {
  <Line title={step.title} operation={step.operation} outcome={step.outcome}/>
  if not step.source.is_empty() { <p class="source">{step.source}</p> }
}

pub view Line(title: Str, operation: Str = "", outcome: Str) {
  <p class="line">
    <span>
      {title} if not operation.is_empty() { " " <small>{operation}</small> }
    </span>
    " "
    <b>{outcome}</b>
  </p>
}
