// What the premiums and the months' freight costs share on Rates.
import time { YearMonth }
import widgets/dialog
import ../../share/ticket { month_label }

// Any more would crowd the table once every month is filled in.
const max_months_shown = 2

// The nearest months' figures, and a button that opens `children`, which has them all.
pub view MonthSummary(title: Str, figures: List<(YearMonth, Text)>, children: view()) {
  if figures.is_empty() {
    <span class="muted">"None"</span>
    return
  }

  unshown = figures.size - max_months_shown

  <div class="month-summary">
    for (month, figure) in figures[..min(figures.size, max_months_shown)] key month {
      <span>"{month_label(month)} " <b>{figure}</b></span>
    }
    <Details label={if unshown > 0 { "{unshown} more" } else { "Details" }} title={title}>
      children()
    </Details>
  </div>
}

view Details(label: Str, title: Str, children: view()) {
  var is_open = false

  <button class="link" aria-label="{label}: {title}" on.click={@is_open = true}>{label}</button>
  if @is_open {
    <dialog.Dialog class="months" aria-label={title} on.close={@is_open = false}>
      <h2>{title}</h2>
      children()
      <footer><button on.click={@is_open = false}>"Close"</button></footer>
    </dialog.Dialog>
  }
}
