import ./leg { Kind, Leg }
import ./samples { dollars, option }

fn whole(amount: Int) -> ExactPrice { ExactPrice.whole(dollars(amount)) }

fn in_dollars(price: ExactPrice) -> F64 { F64(price.top) / F64(price.bottom) / 10_000.0 }

test "a straddle breaks even on both sides" {
  spans =
    break_evens(Curve([option(:call, 1, 100, premium: 4), option(:put, 1, 100, premium: 3)], none))
  expect spans.all(it => it.is_point())
  expect spans.map(it => in_dollars(it.from)) == [93.0, 107.0]
}

test "a break-even between two ticks is kept as a fraction" {
  [span] = break_evens(Curve([option(:call, 1, 100, premium: 1), option(:call, 2, 100)], none))
    else panic("there's one")
  expect span.from == ExactPrice { top: dollars(301), bottom: 3 }
}

test "a peak that just touches zero is listed once" {
  legs = [option(:call, 1, 90, premium: 10), option(:call, -2, 100), option(:call, 1, 110)]
  expect break_evens(Curve(legs, none)) == [Span { from: whole(100), to: whole(100) }]
}

test "a flat part at zero is one span, even across a strike" {
  legs = [
    option(:put, -1, 90), option(:call, 1, 100), option(:call, -1, 100), option(:call, 1, 110),
  ]
  expect break_evens(Curve(legs, none)) == [Span { from: whole(90), to: whole(110) }]
}

test "a trade that always loses never breaks even" {
  expect break_evens(Curve([option(:put, 1, 5, premium: 6)], none)).is_empty()
}

type Small = Int where -3 <= it <= 3

test "spans rise, and never touch" (drawn: List<(Kind, Small, Small, Small)>) {
  var legs = List<Leg>()
  for (kind, units, strike, premium) in drawn {
    if units != 0 { legs.push(option(kind, units, strike + 3, premium: premium)) }
  }

  spans = break_evens(Curve(legs, none))
  for i in 1..spans.size {
    expect spans[i - 1].to is some(end) and in_dollars(end) < in_dollars(spans[i].from)
  }
}
