import ./samples { days_on }

type Month = Int where 1 <= it <= 12
type DayOfMonth = Int where 1 <= it <= 28

// This covers 2100, which has no 29 February.
type DaysOn = Int where 0 <= it <= 30_000

// The count starts on a Friday, so every seventh day is one.
test "a month is its next third Friday, counting today" (today: DaysOn, month: Month) {
  var count: Int = today
  while not (count % 7 == 0 and days_on(count).month == month and days_on(count).day is 15..=21) {
    count += 1
  }

  expect resolve("", month, "", days_on(today)) == days_on(count)

  // With its year, it's the same day whenever it's read.
  expect resolve("", month, "{days_on(count).year}", days_on(40_000)) == days_on(count)
}

test "a day with no year is the next such day" (today: DaysOn, month: Month, day: DayOfMonth) {
  var count: Int = today
  while (days_on(count).month, days_on(count).day) != (month, day) { count += 1 }
  expect resolve("{day}", month, "", days_on(today)) == days_on(count)
}

test "a month moves on a year only once its expiry has passed" {
  expect resolve("", 1, "", days_on(7)) == Date.of(2027, 1, 15)
  expect resolve("", 1, "", days_on(8)) == Date.of(2028, 1, 21)
  expect resolve("", 1, "27", days_on(8)) == Date.of(2027, 1, 15)
}

expect resolve("29", 2, "", Date { year: 2096, month: 3, day: 1 }) == Date.of(2104, 2, 29)

test "each month is known by its name, or by three letters of it" {
  names = "january february march april may june july august september october november december"
  for index, name in names.split(' ').list() {
    expect month_number(name) == index + 1 and month_number(name[..3]) == index + 1
    expect month_number(name[..2]) is none and month_number("{name}s") is none
  }
}
