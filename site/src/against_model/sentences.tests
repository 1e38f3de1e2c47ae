// Checks that what a card says is true at each price, by the second model, which reads it back.
import ../model/reading_back { Deal, most, says, total }
import ../shorthand/samples { curve_of }
import ../words/readback

test "the figures and sentences agree with trying each price" (first: Deal, rest: List<Deal>) {
  deals = [first] + rest[..min(rest.size, 8)]
  curve = curve_of(deals.map(it => it.shorthand()).join("\n"))
  shown = readback.key_figures(curve).map(it => it.value)
  expect shown[1] == most(deals, 1.0) and shown[2] == most(deals, -1.0)
  expect (readback.unlimited_loss(curve) is not none) == (shown[2] == "Unlimited")

  outcome = readback.outcome(curve)
  for half_dollars in 0..=120 {
    price = F64(half_dollars) / 2.0
    expect says(outcome, "makes", price) == (total(deals, price) > 0.0)
    expect says(outcome, "loses", price) == (total(deals, price) < 0.0)
  }
}
