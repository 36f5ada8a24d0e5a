// A bid or an offer, and when it's live.
import calls
import ../share/ticket { Ticket, max_lifetime_days, max_months_ahead, month_label, open_month }

pub data Post { ticket: Ticket, posted_at: Moment, is_withdrawn: Bool = false }

// The board compares every pair in a month, so one trader with thousands could stall it for all.
// This is enough to quote both sides at 25 places.
pub const max_live_per_month = 50

pub type Status = live | expired | withdrawn

pub fn Post.status(self, now: Moment) -> Status {
  if @is_withdrawn { :withdrawn } else if now < @ticket.expires_at { :live } else { :expired }
}

pub fn Post.is_live(self, now: Moment) -> Bool {
  claim result == (not @is_withdrawn and now < @ticket.expires_at)

  @status(now) is :live
}

// Refuses a ticket whose month or expiration time makes no sense now.
pub fn check_dates(ticket: Ticket, now: Moment) {
  claim succeeds == has_good_dates(ticket, now)

  months_ahead = open_month(now).months_until(ticket.month)
  if months_ahead < 0 {
    fail calls.invalid("{month_label(ticket.month)} is over.", field: "month")
  }

  if months_ahead > max_months_ahead {
    fail calls.invalid("Choose one of the next {max_months_ahead} months.", field: "month")
  }

  if ticket.expires_at <= now {
    fail calls.invalid("That time has already passed.", field: "expires_at")
  }

  if ticket.expires_at > now + 24h * max_lifetime_days {
    fail calls.invalid("A post can last at most {max_lifetime_days} days.", field: "expires_at")
  }

  if open_month(ticket.expires_at) > ticket.month {
    fail calls.invalid("A post can't outlast its delivery month.", field: "expires_at")
  }
}

pub spec fn has_good_dates(ticket: Ticket, now: Moment) -> Bool {
  first = open_month(now)
  months_ahead = 12 * (ticket.month.year - first.year) + ticket.month.month - first.month
  0 <= months_ahead <= 24
    and now < ticket.expires_at <= now + 720h
    and open_month(ticket.expires_at) <= ticket.month
}
