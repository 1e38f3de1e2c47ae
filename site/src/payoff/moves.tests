import ../shorthand/samples { curve_of }

const dollar = 10_000

fn at_100(notes: Str) -> Outlook { outlook(100 * dollar, curve_of(notes)) }

test "a peak or a trough between two rows of the table counts" {
  (bought, sold) = (at_100("buy 100/107/114 fly @ 1"), at_100("sell 100/107/114 fly @ 1"))
  expect (bought.low, bought.high) == (80 * dollar, 120 * dollar)
  expect (bought.best, bought.worst) == (6 * dollar, -dollar)
  expect (sold.best, sold.worst) == (dollar, -6 * dollar)
}

test "the range's ends count, and nothing past them does" {
  found = at_100("+1 share @ 100, +9 120c @ 0, -9 80p @ 0")
  expect (found.best, found.worst) == (20 * dollar, -20 * dollar)
}

test "the max loss is given just when it's more than any loss in the range" {
  expect at_100("-1 200c @ 1").beyond is some(:unlimited)
  expect at_100("-1 50p @ 1").beyond == some(:limited(-49 * dollar))
  expect at_100("-1 79.9999/90 ps @ 1").beyond == some(:limited(-9 * dollar - 1))
  expect at_100("-1 80/90 ps @ 1").beyond is none

  // These do worse outside the range, but never lose.
  expect at_100("+1 50c @ 0").beyond is none
  expect at_100("+1 50/60 cs @ 1 cr").beyond is none
}

test "the smallest spot has a range of one price" {
  found = outlook(1, curve_of("+1 1p @ 0"))
  expect (found.low, found.high, found.best, found.worst) == (1, 1, dollar - 1, dollar - 1)
}
