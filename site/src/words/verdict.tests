import ../shorthand/samples { legs_of }

test "a difference is shown at a price where it's real" {
  (first, second, words) = each(
    (
      "100/110 cs @ 3",
      "100/111 cs @ 3",
      "From 110 to 111, their slopes differ. At 111, A makes $7 and B makes $8.",
    ),
    (
      "100c @ 1",
      "2 100c @ 0.5",
      "Above 100, their slopes differ. At 101, A breaks even and B makes $1.",
    ),
    ("100p", "2 100p", "Below 100, their slopes differ. At 0, A makes $100 and B makes $200."),
    (
      "1 share @ 0",
      "-1 share @ 0",
      "At any price, their slopes differ. At 1, A makes $1 and B loses $1.",
    ),
    ("", "1 share @ 5", "Only B has legs here. Give them a date to compare them."),
    ("100c @ 2", "100c @ 1.5", "B is $0.50 better off at every price."),
    ("100c @ 1", "100c @ 1.0001", "A is $0.0001 better off at every price."),
  )
  expect compare.compare(legs_of(first), legs_of(second)).map(it => detail(it)) == [words]
}

test "an unlimited loss is put down to the right trade" {
  (first, second, words) = each(
    ("-100c", "100c", "A has an unlimited loss."),
    ("-100p", "-100c", "B has an unlimited loss."),
    ("-100c", "-110c", "Both have an unlimited loss."),
  )
  expect compare.compare(legs_of(first), legs_of(second)).filter_map(it => unlimited_losses(it))
    == [words]
}

test "the largest trades can be compared" {
  first = legs_of("+1,000,000 1,000,000p @ 0\n".repeat(100), size: :thousand)
  second = legs_of("-1,000,000 1,000,000p @ 1,000,000\n".repeat(100), size: :thousand)
  expect compare.compare(first, second).map(it => detail(it)) == [
    "Below 1,000,000, their slopes differ. At 1,000,000, A breaks even and B makes $100,000,000,000,000,000.",
  ]
}
