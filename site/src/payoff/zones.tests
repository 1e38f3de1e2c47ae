import ./samples { dollars, option }

fn whole(amount: Int) -> ExactPrice { ExactPrice.whole(dollars(amount)) }

test "a break-even on a corner is followed by the slope above it" {
  legs = [option(:call, 1, 90, premium: 10), option(:call, -2, 100), option(:call, 1, 110)]
  expect of_curve(Curve(legs, none)) == [
    Zone { from: none, to: whole(100), is_gain: false },
    Zone { from: whole(100), to: none, is_gain: false },
  ]
}

test "a curve that starts or ends at zero has no zone there" {
  expect of_curve(Curve([option(:call, 1, 100)], none))
    == [Zone { from: whole(100), to: none, is_gain: true }]
  expect of_curve(Curve([option(:put, -1, 100)], none))
    == [Zone { from: none, to: whole(100), is_gain: false }]
  expect of_curve(Curve([], none)).is_empty()
}
