import ../shorthand/samples { read_notes }

fn spelled(notes: Str) -> List<Text> {
  order = read_notes(notes, size: :hundred).orders[0]
  lines = order.legs.map(it => {
    "{title(it.leg, :hundred)}. {meaning(it.leg)} {premium(it, order) else "-"}"
  })

  lines + [net_premium(order) else "-"]
}

test "a leg is spelled out with its right or its duty" {
  expect spelled("10 100/110.5 cs @ 4.2/1.35") == [
    "Buy 10 calls struck at 100. You may buy 1,000 shares at $100. Pay $4.20 a share, $4,200 in all.",
    "Sell 10 calls struck at 110.50. You can be made to sell 1,000 shares at $110.50. Receive $1.35 a share, $1,350 in all.",
    "-",
  ]
  expect spelled("-1 share @ 98")
    == ["Sell 1 share at 98. You owe the shares, and lose as they rise. -", "-"]
  expect spelled("90p")[0].ends_with("No premium given, so it counts as $0.")
}

test "a net premium isn't shared out among the legs" {
  expect spelled("sell 90/100 ps @ 3") == [
    "Buy 1 put struck at 90. You may sell 100 shares at $90. -",
    "Sell 1 put struck at 100. You can be made to buy 100 shares at $100. -",
    "These 2 legs together: receive $3 a share, $300 in all.",
  ]
}
