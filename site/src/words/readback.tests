import ../shorthand/samples { curve_of, read_notes }

fn summary(notes: Str) -> List<Text> {
  key_figures(curve_of(notes)).map(it => "{it.value}, {it.note}")
}

test "an iron condor's figures say where each is reached" {
  notes = "sell 10 90/95/105/110 ic @ 2.10"
  expect summary(notes) == [
    "$21, you receive",
    "$21, at 95 to 105",
    "$29, at 90 or below and at 110 or above",
    "92.90 and 107.10, exactly",
  ]
  expect outcome(curve_of(notes))
    == "It makes money between 92.90 and 107.10. It loses money below 92.90 or above 107.10."
  expect unlimited_loss(curve_of(notes)) is none
}

test "a break-even that no decimal can write is rounded, and keeps its fraction" {
  expect summary("+100c @ 1, +2 100c @ 0") == [
    "$1, you pay",
    "Unlimited, as the price rises",
    "$1, at 100 or below",
    "≈\u{a0}100.3333, exactly 100\u{a0}1/3",
  ]
}

test "a trade that can't win or can't lose says so" {
  expect summary("95/105 box @ 11")
    == ["$11, you pay", "None, loses at least $1", "$1, at any price", "None, at any price"]
  expect summary("95/105 box @ 9")[2] == "None, makes at least $1"
  expect outcome(curve_of("95/105 box @ 9")) == "It makes money at any price."
  expect outcome(curve_of("95/105 box @ 10")) == "It breaks even at every price."
}

test "a flat part at zero is neither a profit nor a loss" {
  expect summary("95/105 rr @ 0")[3] == "95 to 105, exactly"
  expect outcome(curve_of("95/105 rr @ 0")) == "It makes money above 105. It loses money below 95."
  expect outcome(curve_of("90/100/110 fly @ 10")) == "It loses money below 100 or above 100."
  expect outcome(curve_of("1 share @ 0")) == "It makes money above 0."
}

test "an unlimited loss says where it starts and how fast it grows" {
  expect unlimited_loss(curve_of("+10 100c -11 200c"))
    == "Above 200, each $1 rise costs another $1, with no limit. The profit is gone at 1,200."
  expect unlimited_loss(curve_of("-50 shares @ 0"))
    == "At any price, each $1 rise costs another $50, with no limit."
}

test "a long fraction gives way to a decimal that's marked as rounded" {
  notes = "+100c @ 1, +300 100c @ 0"
  expect summary(notes)[3] == "≈\u{a0}100.0033, exactly 100\u{a0}1/301"
  expect outcome(curve_of(notes)).starts_with("It makes money above ≈\u{a0}100.0033.")
}

test "the largest trade has an exact break-even" {
  notes = "-1,000,000 1,000,000c @ 1,000,000\n".repeat(99) + "-1 share @ 0"
  curve = curve_of(notes, size: :thousand)
  expect key_figures(curve).map(it => it.value)
    == ["$99,000,000,000,000,000", "$99,000,000,000,000,000", "Unlimited", "≈\u{a0}2,000,000"]
  expect key_figures(curve)[3].note == "exactly 1,999,999\u{a0}98998000001/99000000001"
  expect outcome(curve).ends_with("It loses money above ≈\u{a0}2,000,000.")
}

fn moves(notes: Str) -> Text? {
  key_figures(curve_of(notes), spot: read_notes(notes).spot)[3].moves
}

test "each break-even, and each end of a range of them, is a move from the spot" {
  expect moves("95/105 rr @ 0 ref 100") == "From spot: −5.0% to +5.0%"
  expect moves("100c @ 0 ref 100") == "From spot: 0.0% or below"
  expect moves("100p @ 0 ref 8") == "From spot: +1,150.0% or above"
  expect moves("1 share @ 0 ref 8") == "From spot: −100.0%"
  expect moves(each("100c @ 1", "95/105 box @ 10 ref 100", "95/105 box @ 9 ref 100")) is none
}

test "half a tenth of a percent goes away from zero, counting from the exact break-even" {
  expect moves("100 straddle @ 0.05 ref 100") == "From spot: −0.1% and +0.1%"

  // These are 99.950033… and 100.049966…, which are shown as ≈ 99.95 and ≈ 100.05.
  expect moves("100 straddle @ 0.1499, 2 100 straddle @ 0 ref 100") == "From spot: 0.0% and 0.0%"
}
