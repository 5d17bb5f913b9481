// Dates as they're written in India, whatever the browser's language is.
import time { Date, YearMonth }

pub const month_names: List<Text> = [
  "January", "February", "March", "April", "May", "June", "July", "August", "September", "October",
  "November", "December",
]

// Writes "December 2026".
pub fn month_title(month: YearMonth) -> Text { "{month_names[month.month - 1]} {month.year}" }

// Writes "January 2027, February 2027 and March 2027".
pub fn month_titles(months: [YearMonth]) -> Text {
  var titles = months.map(month_title)
  last = titles.pop() else return ""
  if titles.is_empty() { last } else { "{titles.join(", ")} and {last}" }
}

// Writes "4 Dec 2026".
pub fn short_date(date: Date) -> Text {
  "{date.day} {month_names[date.month - 1][..3]} {date.year}"
}

pub fn month_after(month: YearMonth) -> YearMonth {
  month.plus_months(1) else panic("a shop's months are in this century")
}

// A monthly return is usually due on the 20th of the next month.
pub fn due_date(month: YearMonth) -> Date { month_after(month).first_day().with_day(20) }

// Reads 2026-12-04, or a date with its day first, such as 4/12/26 or 04-Dec-2026.
pub fn read_date(typed: Str) -> Date? {
  [first, middle, last] =
    typed.split_in(separators).filter(part => not part.is_empty()) else return none
  (day, year) = if first.size == 4 { (last, first) } else { (first, last) }
  century = if year.size == 2 { "20" } else { "" }
  date = try Date.of(try "{century}{year}".to_int(), try read_month(middle), try day.to_int())
  if 2000 <= date.year <= 2099 { date } else { none }
}

const separators = ascii_set("-/. ")

fn read_month(typed: Str) -> Int? {
  if typed.size < 3 { return typed.to_int() }
  1 + try month_names.find_where(name => name.lower_ascii().starts_with(typed.lower_ascii()))
}

test "a date is read with its day before its month" {
  for typed in [
    "2026-12-04", "4/12/26", "04-12-2026", "04-DEC-26", " 4 December 2026", "4.12.2026",
  ] {
    expect read_date(typed) == Date.of(2026, 12, 4)
  }

  for typed in ["", "12/31/2026", "31/11/2026", "4/12", "0026-12-04", "4/Dex/26"] {
    expect read_date(typed) is none
  }
}

expect short_date(due_date(YearMonth { year: 2026, month: 12 })) == "20 Jan 2027"
expect month_title(YearMonth { year: 2027, month: 1 }) == "January 2027"
