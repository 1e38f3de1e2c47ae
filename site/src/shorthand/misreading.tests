// The proofs start at the legs, so shorthand that's misread gets exact figures for the wrong trade.
// These tests write a trade in many ways. Each has to be read as it was meant, or else refused.
import ./samples { legs_of, read_notes }
import ./structures { Structure }

fn expect_meant_or_refused(notes: Str, meant: Str) {
  (reading, legs) = (read_notes(notes), legs_of(meant))
  expect not reading.is_complete() or reading.legs() == legs
}

table Month | written: Str {
  march     | "Mar"
  june      | "Jun27"
  september | "2027-09-17"
}

type DatePlace = before_side | after_side | last

table Gap | written: Str {
  space   | " "
  comma   | ", "
  line    | "\n"
}

// An order may leave its date out if the one before has the same.
type Dated { month: Month, is_sold: Bool, repeats_date: Bool, gap: Gap }

test "each order keeps its own date, wherever dates are written" (
  orders: List<Dated>,
  place: DatePlace,
) {
  var notes = "", meant = ""
  few = orders[..min(orders.size, 6)]
  for i, order in few {
    side = if order.is_sold { "sell" } else { "buy" }
    is_carried = i > 0 and few[i - 1].month == order.month and not order.repeats_date
    date = if is_carried { "" } else { order.month.written }
    meant.add("{side} {order.month.written} 100c\n")
    notes.add(match place {
      :before_side => "{date} {side} 100c{order.gap.written}"
      :after_side => "{side} {date} 100c{order.gap.written}"
      :last => "{side} 100c {date}{order.gap.written}"
    })
  }

  expect_meant_or_refused(notes, meant)

  // These leave no doubt, so they can't be refused.
  is_each_dated = place == :last and few.all(it => it.repeats_date)
  if place == :after_side or is_each_dated or few.all(it => it.gap != :space) {
    expect read_notes(notes).is_complete()
  }
}

table Joint | written: Str {
  comma     | ", "
  semicolon | ";"
  word      | " and "
  line      | "\n"
}

table Item    | written: Str {
  option      | "sell 100c @ 1"
  spread      | "buy 90/100 ps"
  dated       | "+? 110c"
  date_last   | "-110c ?"
  shares      | "+5 ? shares @ 98"
  date        | "?"
  date_ticker | "AAPL ? ref 100"
  ticker      | "AAPL"
  nothing     | ""
}

type Items = List<(Item, Joint)> where it.size <= 8

// Every date is in a different year, so it's plain whether a leg has taken it.
test "a line of orders gives its last date to a leg, or else is refused" (items: Items) {
  var notes = ""
  for i, (item, joint) in items {
    notes.add("{item.written.replace("?", "Mar{30 + i}")}{joint.written}")
  }

  reading = read_notes(notes)
  for index, line in notes.lines() {
    is_refused = reading.problems.any(it => it.place.line == index + 1)
    legs = reading.orders.filter(it => it.place.line == index + 1).flat_map(it => it.legs)
    last_order = ["buy", "sell", "+", "-"].filter_map(it => line.bytes.find_last_bytes(it)).max()
    date = line.bytes.find_last('M')
    (some(order_at), some(date_at)) = (last_order, date) else {
      expect not is_refused
      continue
    }

    year = 2000 + (line[date_at + 3..date_at + 5].to_int() else panic("a date has a year"))
    expect is_refused or legs.any(it => it.leg.expiry?.year == year)
    if date_at < order_at or not Joint.all.any(it => line[order_at..date_at].contains(it.written)) {
      expect not is_refused
    }
  }
}

type Whole = Int where 1 <= it <= 99_999

test "a strike that's joined to its date stays whole" (whole: Whole, has_commas: Bool) {
  date = each("Mar", "19Mar", "Mar27", "2027-03-19")
  strike = "{if has_commas { whole.with_commas() } else { "{whole}" }}{each("", ".5", ".25")}"
  expect_meant_or_refused("sell 10 {date}{strike}c", "sell 10 {date} {strike}c")
}

test "a year is never a quantity, whatever joins it to its month" {
  (month, year) = (each("Mar", "19Mar"), each("27", "2027"))
  for joint in "-‐‑‒–—−'’./_ ".chars {
    expect_meant_or_refused("{month}{joint}{year} 100c", "{month}{year} 100c")
  }
}

test "an order that's joined to a sale isn't bought unless it says so, wherever the line breaks" {
  breaks = [" ", "\n", " # a note\n", "\n\n", "\n# a note\n"]
  joint = "{each(breaks)}{each("and", ",", ";")}{each(breaks)}{each("", "Jun, ")}"
  expect_meant_or_refused("sell 100c{joint}110c", "sell 100c{joint}sell 110c")
  expect legs_of("sell 100c{joint}buy 110c").map(it => it.units) == [-1, 1]

  // A line that isn't joined to the sale starts afresh.
  expect legs_of("buy 90c{joint}sell 100c\n110c").map(it => it.units) == [1, -1, 1]
}

test "a quantity is read just when it's in the units that its trade is counted in" {
  structure = each(Structure.all)
  trade = if structure == :stock { "stock @ 98" } else { structure.sample() }
  (quantity, unit) = each(
    ("5", ""),
    ("5 x", ""),
    ("5×", ""),
    ("5 lots", "contracts"),
    ("5 contracts", "contracts"),
    ("$5", "dollars"),
    ("$ 5 x", "dollars"),
    ("5$", "dollars"),
  )

  notes = "sell {quantity} {trade}"
  if unit == "" or (unit == "contracts" and structure != :stock) {
    expect legs_of(notes) == legs_of("sell 5 {trade}")
  } else {
    expect not read_notes(notes).is_complete()
  }
}

test "a strike or a premium may be in dollars" {
  expect legs_of("sell 5 $100/$110 cs @ $2, buy 90$ put @ 1$, buy 5 shares @ $98")
    == legs_of("sell 5 100/110 cs @ 2, buy 90 put @ 1, buy 5 shares @ 98")
}
