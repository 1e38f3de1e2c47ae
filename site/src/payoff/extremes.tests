import ./samples { dollars, option }

test "a sold put is worst at zero, and its loss has a limit" {
  curve = Curve([option(:put, -3, 50, premium: 2)], none)
  expect worst(curve) == :limited(dollars(-144))
  expect best(curve) == :limited(dollars(6))
}

test "one uncovered call makes the loss unlimited, however far away it is" {
  curve = Curve([option(:call, 1000, 100), option(:call, -1001, 900_000)], none)
  expect worst(curve) == :unlimited
  expect best(curve) == :limited(dollars(899_900_000))
}

test "stock covers a sold call" {
  curve = Curve([option(:stock, 1, 98), option(:call, -1, 105, premium: 2)], none)
  expect worst(curve) == :limited(dollars(-96))
  expect best(curve) == :limited(dollars(9))
}

test "a spread that costs more than its width always loses" {
  curve = Curve([option(:call, 1, 100, premium: 7), option(:call, -1, 105)], none)
  expect best(curve) == :limited(dollars(-2))
}
