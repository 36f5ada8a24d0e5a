// What a trader says in a post.
import time { YearMonth }
import ./money { Quote }
import ./terms { Side, Terms }

pub type Tons = Int where 1 <= it <= 10_000_000, "Enter a volume from 1 to 10,000,000 tons."
pub type Note = Text where it.char_count() <= 200, "Keep the note to 200 characters."

pub data Ticket {
  side: Side,
  month: YearMonth,
  place: Text,
  price: Quote,
  expires_at: Moment,
  tons: Tons? = none,
  note: Note = "",
}

pub const max_lifetime_days = 30
pub const max_months_ahead = 24

// Returns the earliest month that isn't over yet. The last time zone is 12 hours behind UTC.
pub fn open_month(at: Moment) -> YearMonth { time.date(at - 12h).year_month() }

pub fn month_label(month: YearMonth) -> Text { "{time.month_names[month.month - 1]} {month.year}" }

pub fn Ticket.label(self) -> Text { "{@price.label()} at {@place} for {month_label(@month)}" }

pub fn Ticket.terms(self) -> Terms {
  Terms { currency: @price.currency, unit: @price.unit, place: @place }
}
