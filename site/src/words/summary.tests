import ../shorthand/samples { read_notes }

fn lines_of(notes: Str, size: ContractSize = :hundred) -> List<Text> {
  text = of_trade(read_notes(notes, size: size), size) else panic("{notes} has no summary")
  text.split('\n').map(it => Text(it))
}

test "a summary has the name, the legs and the figures, and no note" {
  expect lines_of("buy 10 AAPL Jun28 95/105% strangle @ 4.5% ref 200 # could do 4.3%") == [
    "Long strangle on AAPL, spot 200",
    "Buy 10 AAPL puts struck at 190 (95% of spot), 16 Jun 2028",
    "Buy 10 AAPL calls struck at 210 (105% of spot), 16 Jun 2028",
    "Net premium: $9,000, you pay",
    "Break-even: 181 and 219",
    "At expiry, from 160 to 240: best +$21,000, worst −$9,000",
  ]
}

test "the best can fall between two rows of the table of moves" {
  lines = lines_of("buy 10 Jun28 100/107/114 fly @ 1.50 ref 100")
  expect lines[0] == "Long call butterfly, spot 100"
  expect lines.last() == "At expiry, from 80 to 120: best +$5,500, worst −$1,500"
}

test "a greater loss outside the range gets the last line" {
  expect lines_of("sell 3 BRK.B Jun28 97.5% p @ 1.25% ref 187.43") == [
    "Short put on BRK.B, spot 187.43",
    "Sell 3 BRK.B puts struck at 182.7443 (97.5% of spot), 16 Jun 2028",
    "Net premium: $702.87, you receive",
    "Break-even: 180.4014",
    "At expiry, from 149.944 to 224.916: best +$702.87, worst −$9,137.22",
    "Outside that range it can lose up to $54,120.42",
  ]
}

test "so does any loss, if the range has none" {
  expect lines_of("sell 10 Jun28 125/130 cs @ 0.40 ref 100")[4..] == [
    "Break-even: 125.40",
    "At expiry, from 80 to 120: best +$400, worst +$400",
    "Outside that range it can lose up to $4,600",
  ]
}

test "an unlimited loss is stated, with a spot or without" {
  expect lines_of("sell 150c @ 1 ref 100")[4..] == [
    "At expiry, from 80 to 120: best +$100, worst +$100",
    "Outside that range the loss is unlimited as the price rises",
  ]
  expect lines_of("sell 150c @ 1").last() == "At expiry: max profit $100, max loss Unlimited"
}

test "with no spot it has the extremes, and says which premiums are missing" {
  expect lines_of("buy 10 100/110 cs") == [
    "Bull call spread",
    "Buy 10 calls struck at 100",
    "Sell 10 calls struck at 110",
    "Net premium: $0, nothing either way (leaves out the premium of 2 legs)",
    "Break-even: 100 or below",
    "At expiry: max profit $10,000, max loss $0",
  ]
}

test "shares have no premium to leave out" {
  expect lines_of("+100 F shares @ 98, -1 Jun28 105c")[..4] == [
    "Covered call on F",
    "Buy 100 F shares at 98, 16 Jun 2028",
    "Sell 1 F call struck at 105, 16 Jun 2028",
    "Net premium: $0, nothing either way (leaves out the premium of 1 leg)",
  ]
}

test "each date has its own figures, with no total" {
  expect lines_of("buy 10 SPY Mar28/Jun28 atm cal @ 3.10/5.40 ref 100") == [
    "Long call calendar on SPY, spot 100",
    "Sell 10 SPY calls struck at 100 (100% of spot), 17 Mar 2028",
    "Buy 10 SPY calls struck at 100 (100% of spot), 16 Jun 2028",
    "",
    "Legs dated 17 Mar 2028, taken alone:",
    "Net premium: $3,100, you receive",
    "Break-even: 103.10",
    "At expiry, from 80 to 120: best +$3,100, worst −$16,900",
    "Outside that range the loss is unlimited as the price rises",
    "",
    "Legs dated 16 Jun 2028, taken alone:",
    "Net premium: $5,400, you pay",
    "Break-even: 105.40",
    "At expiry, from 80 to 120: best +$14,600, worst −$5,400",
  ]
}

test "a contract size other than 100 follows the last leg, just once" {
  expect lines_of("sell 10 100c @ 2", size: :one) == [
    "Short call",
    "Sell 10 calls struck at 100",
    "Contract size: 1 share",
    "Net premium: $20, you receive",
    "Break-even: 102",
    "At expiry: max profit $20, max loss Unlimited",
  ]

  calendar = lines_of("buy 10 Mar28/Jun28 100 cal @ 3/5", size: :thousand)
  expect calendar[3] == "Contract size: 1,000 shares"
  expect calendar.count(it => it.contains("Contract size")) == 1
}

test "there's no line for the size at 100 shares a contract, or for shares alone" {
  expect not lines_of("sell 10 100c @ 2").any(it => it.contains("Contract size"))
  expect lines_of("buy 100 shares @ 98", size: each(ContractSize.all)) == [
    "Long stock",
    "Buy 100 shares at 98",
    "Net premium: $0, nothing either way",
    "Break-even: 98",
    "At expiry: max profit Unlimited, max loss $9,800",
  ]
}

test "there's no summary of no legs, or while a line can't be read" {
  notes = each("", "# a note", "AAPL ref 200", "buy 100c @ 1\nsell 10 calls")
  expect of_trade(read_notes(notes), :one) is none
}
