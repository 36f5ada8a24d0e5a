// Figures that a desk head sets for each delivery month.
import calls
import time { YearMonth }
import ../share/ticket { max_months_ahead, month_label, open_month }

pub data Dated<T> { figure: T, set_at: Moment }

// A month's figure stays in `saved` for a while after the month is over, so read it with `get`.
pub data Monthly<T> { saved: Map<YearMonth, Dated<T>> = Map() }

pub fn Monthly.get<T: Copy>(self, month: YearMonth, now: Moment) -> Dated<T>? {
  if is_over(month, now) { none } else { @saved.get(month) }
}

pub fn Monthly.forget_ended<T>(edit self, now: Moment) {
  claim every month: YearMonth {
    identical(
      @saved.get(month),
      if month < open_month(now) { none } else { (old @saved).get(month) },
    )
  }

  @saved.retain((month, _) => not is_over(month, now))
}

// Returns what a form leaves, given its months that aren't blank.
pub fn Monthly.replaced_by<T: Copy + Equal>(
  self,
  typed: Map<YearMonth, T>,
  now: Moment,
) -> Monthly<T> {
  spec first = open_month(now)
  claim succeeds == every month, _ in typed {
    0 <= 12 * (month.year - first.year) + month.month - first.month <= 24
  }

  claim if succeeds {
    every month: YearMonth { identical(result.saved.get(month)?.figure, typed.get(month)) }
  }

  var saved = Map<YearMonth, Dated<T>>()
  for month, figure in typed {
    check_is_open(month, now)

    // The form has every month, so it mustn't make those that nobody touched look fresh.
    set_at = match @saved.get(month) {
      some(earlier) if earlier.figure == figure => earlier.set_at
      else => now
    }

    saved[month] = Dated { figure, set_at }
  }

  Monthly { saved }
}

pub fn is_over(month: YearMonth, now: Moment) -> Bool { month < open_month(now) }

// The months that can be posted for, in order.
pub fn open_months(now: Moment) -> List<YearMonth> {
  first = open_month(now)
  first.through(first.plus_months(max_months_ahead) else panic("the calendar goes on"))
}

fn check_is_open(month: YearMonth, now: Moment) {
  if is_over(month, now) { fail calls.invalid("{month_label(month)} is over.") }
  if open_month(now).months_until(month) > max_months_ahead {
    fail calls.invalid("{month_label(month)} is more than {max_months_ahead} months away.")
  }
}
