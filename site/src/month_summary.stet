// The cell on Rates that sums up a currency's premiums, or a route's costs by month.
import time { YearMonth }
import ../../share/ticket { month_label }

// Any more would crowd the table once every month is filled in.
const max_months_shown = 2

// The nearest months' figures, and a button that opens them all.
pub view MonthSummary(title: Str, figures: List<(YearMonth, Text)>, on.open) {
  if figures.is_empty() {
    <span class="muted">"None"</span>
    return
  }

  unshown = figures.size - max_months_shown
  label = if unshown > 0 { "{unshown} more" } else { "Details" }

  <div class="month-summary">
    for (month, figure) in figures[..min(figures.size, max_months_shown)] key month {
      <span>"{month_label(month)} " <b>{figure}</b></span>
    }
    <button class="link" aria-label="{label}: {title}" on.click={on.open()}>{label}</button>
  </div>
}
