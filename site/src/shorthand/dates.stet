// Expiry dates as a desk writes them: Mar, Mar27, 19Mar and 19Mar27.
import time { Date }

pub const month_names: List<Text> = [
  "January", "February", "March", "April", "May", "June",
  "July", "August", "September", "October", "November", "December",
]

// Takes a month's name in lower case, or its first three letters or more.
pub fn month_number(word: Str) -> Int? {
  if word.size < 3 { return none }
  month_names.find_where(name => name.lower_ascii().starts_with(word)).map(index => index + 1)
}

// `day` and `year` are digits, and may be empty. With no day it's the month's third Friday, and
// with no year it's the next such date, counting today.
pub fn resolve(day: Str, month: Int, year: Str, today: Date) -> Date? {
  match year.size {
    // The next 29 February can be eight years away.
    0 => List
      .filled_by(9, ahead => today.year + ahead)
      .filter_map(it => date_in(it, month, day))
      .first_where(it => it >= today)
    2 => date_in(2000 + try year.to_int(), month, day)
    4 => date_in(try year.to_int(), month, day)
    else => none
  }
}

// The digits that `resolve` takes for this date's year.
pub fn year_digits(date: Date) -> Text {
  if date.year is 2000..=2099 { (date.year - 2000).zero_pad(2) } else { date.year.zero_pad(4) }
}

fn date_in(year: Int, month: Int, day: Str) -> Date? {
  if not day.is_empty() { return Date.of(year, month, try day.to_int()) }

  friday = 5
  first = try Date.of(year, month, 1)
  Date.of(year, month, 15 + (friday - first.weekday()).floor_mod(7))
}

// The next two quarterly expiries, such as Mar/Jun. No one pair is in that order all year.
pub fn next_quarters(today: Date) -> Text {
  months = [3, 6, 9, 12]
    .map(month => resolve("", month, "", today) else panic("every month has a third Friday"))
    .sorted()
  months[..2].map(date => Text(month_names[date.month - 1][..3])).join("/")
}
