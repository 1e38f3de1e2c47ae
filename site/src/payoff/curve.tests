import ./leg { max_units }
import ./price { max_price }
import ./samples { dollars, june, march, option }

test "a call spread is flat, rises between its strikes, and is flat again" {
  curve = Curve([option(:call, -2, 110, premium: 1), option(:call, 2, 100, premium: 4)], none)
  expect curve.stretches.map(it => (it.from, it.slope))
    == [(0, 0), (dollars(100), 2), (dollars(110), 0)]
  expect curve.cost() == dollars(6)
  expect curve.profit_at(dollars(90)) == dollars(-6)
  expect curve.profit_at(dollars(104)) == dollars(2)
  expect curve.profit_at(dollars(500)) == dollars(14)
}

test "stock makes no corner" {
  curve = Curve([option(:stock, 1, 98), option(:put, 1, 95, premium: 2)], none)
  expect curve.stretches.map(it => it.from) == [0, dollars(95)]
  expect curve.profit_at(0) == dollars(-5)
}

test "a curve leaves out the legs of other dates" {
  legs = [option(:call, -1, 100, on: march), option(:call, 1, 100, on: june), option(:put, 1, 90)]
  expect Curve(legs, march).legs == [legs[0]]
  expect Curve(legs, none).legs == [legs[2]]
}

test "the largest legs don't overflow" {
  leg = Leg { kind: :put, units: max_units, strike: max_price }
  expect Curve(List.filled(1000, leg), none).profit_at(0) == i128(max_units) * max_price * 1000
}

test "a slope is made by the legs that are in the money there" {
  legs = [option(:put, 1, 90), option(:call, 1, 100), option(:call, -1, 110)]
  curve = Curve(legs, none)
  expect curve.stretches.map(it => curve.drivers(it))
    == [[legs[0]], [], [legs[1]], [legs[1], legs[2]]]
}
