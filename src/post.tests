import time { YearMonth }

// The claim on check_dates takes open_month's word for when a month is over.
test "a month is over at noon UTC on the first of the next" {
  month = each(1..13)
  (next_year, next_month) = if month == 12 { (2029, 1) } else { (2028, month + 1) }
  noon = time.parse("{next_year}-{next_month.zero_pad(2)}-01T12:00:00Z") else panic("that's a time")
  expect open_month(noon - 1ms) == YearMonth { year: 2028, month }
  expect open_month(noon) == YearMonth { year: next_year, month: next_month }
}
