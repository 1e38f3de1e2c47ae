import ./samples { dollars, june, march, option }

fn verdicts(first: [Leg], second: [Leg]) -> List<Verdict> {
  compare(first, second).map(it => it.verdict)
}

test "a covered call is a sold put, but for its premium" {
  covered = [option(:stock, 1, 98), option(:call, -1, 105, premium: 2)]
  expect verdicts(covered, [option(:put, -1, 105, premium: 9)]) == [:same]
  expect verdicts(covered, [option(:put, -1, 105, premium: 8)]) == [:shifted(dollars(1))]
  expect verdicts(covered, [option(:put, -1, 104, premium: 8)]) == [:different]
}

test "trades that part only above their last strike are different" {
  expect verdicts([option(:call, 1, 100)], [option(:call, 2, 100)]) == [:different]
}

test "the same option on two dates is not the same payoff" {
  first = [option(:call, 1, 100, on: march)]
  expect verdicts(first, [option(:call, 1, 100, on: june)]) == [:different, :different]
}

test "legs that cancel are the same as none" {
  expect verdicts([option(:put, 2, 90, on: june), option(:put, -2, 90, on: june)], []) == [:same]
}
