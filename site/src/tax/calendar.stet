// Dates as they're written in India, whatever the browser's language is.
import time { Date, YearMonth }

pub const month_names: List<Text> = [
  "January", "February", "March", "April", "May", "June", "July", "August", "September", "October",
  "November", "December",
]

// Writes "December 2026".
pub fn month_title(month: YearMonth) -> Text { "{month_names[month.month - 1]} {month.year}" }

// Writes "4 Dec 2026".
pub fn short_date(date: Date) -> Text {
  "{date.day} {month_names[date.month - 1][..3]} {date.year}"
}

pub fn month_after(month: YearMonth) -> YearMonth {
  month.plus_months(1) else panic("a shop's months are in this century")
}

// A monthly return is usually due on the 20th of the next month.
pub fn due_date(month: YearMonth) -> Date { month_after(month).first_day().with_day(20) }

expect short_date(due_date(YearMonth { year: 2026, month: 12 })) == "20 Jan 2027"
expect month_title(YearMonth { year: 2027, month: 1 }) == "January 2027"
