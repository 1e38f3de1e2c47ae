import ./extremes { worst }
import ./samples { june, march, option }

test "a later call doesn't hide the unlimited loss of an earlier one" {
  found = curves([option(:call, 1, 100, on: june), option(:call, -1, 100, on: march)])
  expect found.map(it => it.expiry) == [march, june]
  expect found.map(it => worst(it)) == [:unlimited, :limited(0)]
}

test "undated legs stay apart from dated ones" {
  found =
    curves([option(:put, 1, 90, on: march), option(:put, 1, 90), option(:put, 1, 80, on: march)])
  expect found.map(it => (it.expiry, it.legs.size)) == [(none, 1), (march, 2)]
}

expect curves([]).is_empty()
