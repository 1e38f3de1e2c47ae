// Reads a whole pad of notes.
import time { Date }
import ./clause { Clause }
import ./order { ContractSize, Order }
import ./problem { Problem, refuse }
import ./tokens
import ../payoff/curve { Curve }
import ../payoff/leg { Expiry, Leg }
import ../payoff/spot { Spot }
import ../payoff/trade
import ../words/figures

// The page redraws at every key, and this keeps that quick.
pub const max_legs = 100

// A line that has a problem gives no orders.
pub data Reading {
  orders: List<Order> = [],
  problems: List<Problem> = [],
  ticker: Text? = none,
  spot: Spot? = none,
}

pub fn Reading.legs(self) -> List<Leg> { @orders.flat_map(order => order.legs) }

// A line that's left out could be the one that makes the loss unlimited, so only a complete reading
// has figures worth showing.
pub fn Reading.is_complete(self) -> Bool { @problems.is_empty() }

// What a line takes from those before it. `is_open` is true after one that ends in a comma or
// "and".
type Carried {
  date: Expiry = none,
  ticker: Text? = none,
  is_after_sale: Bool = false,
  is_open: Bool = false,
}

pub fn read(notes: Str, today: Date, size: ContractSize) -> Reading {
  var reading = Reading { spot: first_spot(notes, today) }
  var carried = Carried {}
  var room = max_legs
  for index, line in notes.lines() {
    orders = read_line(
      tokens.scan(line, index + 1, today),
      edit carried,
      reading.spot,
      size,
      room,
    ) catch problem {
      reading.problems.push(problem)
      continue
    }

    room -= orders.sum(order => order.legs.size)
    reading.orders.append(orders)
  }

  reading.ticker = carried.ticker
  reading.with_stock_dated()
}

// A spot holds for the lines above it too, and while its own line is half typed.
fn first_spot(notes: Str, today: Date) -> Spot? {
  for index, line in notes.lines() {
    if not tokens.may_have_spot(line) { continue }
    found = tokens.scan_past_mistakes(line, index + 1, today)
    if clause.first_spot(found) is some(spot) { return spot }
  }

  none
}

// A date carries on to the orders after it, until another is written.
fn read_line(
  line: [tokens.Token],
  edit carried: Carried,
  spot: Spot?,
  size: ContractSize,
  room: Int,
) -> List<Order> {
  // Like a blank line, a ticker or a spot doesn't part an order from the sale that it's joined to.
  if line.any(it => it.piece is not :ticker(_) | :spot | :number(_)) {
    if not carried.is_open and line[0].piece != :separator { carried.is_after_sale = false }
    carried.is_open = line[line.size - 1].piece == :separator
  }

  settle_ticker(line, edit carried.ticker)

  var orders = List<Order>()
  clauses = clause.clauses(line, trade_spot: spot)
  for i, clause in clauses {
    check_spot(clause, spot)
    if clause.dates is [date] {
      if carried.date is some(earlier) and earlier != date { check_own_date(clauses[i..]) }
      carried.date = date
    }

    if clause.is_heading() { continue }

    // An order with no side is bought, but "sell 100c and 110c" doesn't mean that.
    if carried.is_after_sale and clause.side is none {
      refuse(clause.place, "Say buy or sell for this order too.")
    }

    carried.is_after_sale = clause.side == some(:sell)

    var order = Order(clause, carried.date, spot, size)
    is_after_date =
      clause.is_joined and clauses[i - 1].is_heading() and not clauses[i - 1].dates.is_empty()
    is_dated = not clause.dates.is_empty() or is_after_date
    order.is_undated_stock = not is_dated and not order.legs[0].is_option()
    orders.push(order)
    if orders.sum(it => it.legs.size) > room {
      refuse(clause.place, "A trade can have at most {max_legs} legs.")
    }
  }

  check_no_date_left_over(clauses)
  orders
}

// The first ticker that's written is the whole trade's, and any other is refused.
fn settle_ticker(line: [tokens.Token], edit ticker: Text?) {
  claim if old ticker is some(first) { ticker == some(first) }
  claim if succeeds {
    every token in line {
      if token.piece is :ticker(name) { ticker == some(name) }
    }
  }

  for token in line {
    :ticker(name) = token.piece else continue
    if ticker is some(first) and first != name {
      refuse(token.place, "A trade has one ticker, but this one has both {first} and {name}.")
    }

    ticker = name
  }
}

fn check_spot(clause: Clause, spot: Spot?) {
  if spot is some(first) and clause.spot is some((own, place)) and own != first {
    refuse(
      place,
      "A trade has one spot, but this one has both {figures.decimal(first)} and {figures.decimal(own)}.",
    )
  }
}

// In "Mar -100c Jun +100c", June could be the date of either order. In "-100c Jun +100c Sep" it
// can't, since the next has its own. This checks the first of these clauses.
fn check_own_date(clauses: [Clause]) {
  if clauses.first_where(it => not it.is_date_between) is some(last) and last.dates.is_empty() {
    refuse(
      clauses[0].place,
      "This order ends in a date that could be the next one's. Put a comma before or after it.",
    )
  }
}

// In "sell 110c @ 1, Sep", September is likely meant for the sale, which wouldn't get it.
fn check_no_date_left_over(clauses: [Clause]) {
  last_order = clauses.find_last_where(it => not it.is_heading()) else return
  if clauses[last_order + 1..].first_where(it => not it.dates.is_empty()) is some(heading) {
    refuse(
      heading.place,
      "This date is apart from the order before it. Put it before the strikes, or on a line of its own.",
    )
  }
}

// Stock doesn't expire, so unless it has a date of its own, it's valued with the earliest option.
fn Reading.with_stock_dated(self) -> Reading {
  earliest = trade.earliest_option(@legs()) else return self
  Reading {
    ..self,
    orders: @orders.map(it => if it.is_undated_stock { it.on(earliest.expiry) } else { it }),
  }
}

// Shares that have no date, and no option beside them, go with the other trade's earliest option.
pub fn Reading.compared_with(self, other: Reading) -> Reading {
  if @legs().any(leg => leg.is_option()) or @different_tickers(other) is not none { return self }

  earliest = trade.earliest_option(other.legs()) else return self
  Reading {
    ..self,
    orders: @orders.map(it => if it.legs[0].expiry is none { it.on(earliest.expiry) } else { it }),
  }
}

// A trade with no ticker could be on the other's.
pub fn Reading.different_tickers(self, other: Reading) -> (Text, Text)? {
  (own, others) = (try @ticker, try other.ticker)
  if own == others { none } else { (own, others) }
}

// The other trade's curves, if they may be shown beside this one's.
pub fn Reading.rival_curves(self, other: Reading) -> List<Curve> {
  spec are_apart = @ticker is some(a) and other.ticker is some(b) and a != b
  claim if are_apart or not other.problems.is_empty() {
    result.is_empty()
  } else {
    result == trade.curves(other.legs())
  }

  if other.is_complete() and @different_tickers(other) is none {
    trade.curves(other.legs())
  } else {
    []
  }
}
