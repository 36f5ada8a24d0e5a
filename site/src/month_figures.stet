// What the premiums and the months' freight costs share on Rates.
import time { YearMonth }
import widgets/dialog
import ../../share/ticket { month_label }

// Any more would crowd the table once every month is filled in.
const max_months_shown = 2

// The nearest months' figures, and a button that opens them all.
pub view MonthSummary(title: Str, figures: List<(YearMonth, Text)>, on.open) {
  if figures.is_empty() {
    <span class="muted">"None"</span>
    return
  }

  unshown = figures.size - max_months_shown
  label = if unshown > 0 { "{unshown} more" } else { "Details" }

  <div class="month-summary">
    for (month, figure) in figures[..min(figures.size, max_months_shown)] key month {
      <span>"{month_label(month)} " <b>{figure}</b></span>
    }
    <button class="link" aria-label="{label}: {title}" on.click={on.open()}>{label}</button>
  </div>
}

// Draw this outside any table. A table inside another's cell would turn into cards on a phone.
pub view MonthListDialog(title: Str, children: view(), on.close) {
  <dialog.Dialog class="months" aria-label={title} on.close={on.close()}>
    <h2>{title}</h2>
    children()
    <footer><button on.click={on.close()}>"Close"</button></footer>
  </dialog.Dialog>
}
