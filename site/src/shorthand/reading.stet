// Reads a whole pad of notes.
import time { Date }
import ./clause { Clause }
import ./dating
import ./joining { Joining }
import ./order { ContractSize, Order }
import ./problem { Place, Problem, refuse }
import ./tokens { Token }
import ../payoff/curve { Curve }
import ../payoff/leg { Expiry, Leg }
import ../payoff/spot { Spot }
import ../payoff/trade
import ../words/figures

// The page redraws at every key, and this keeps that quick.
pub const max_legs = 100

// A line that has a problem gives no orders.
pub data Reading {
  orders: List<Order> = [],
  problems: List<Problem> = [],
  ticker: Text? = none,
  spot: Spot? = none,
}

pub fn Reading.legs(self) -> List<Leg> {
  var found = List<Leg>()
  for order in @orders {
    for quoted in order.legs { found.push(quoted.leg) }
  }

  found
}

// A line that's left out could be the one that makes the loss unlimited, so only a complete reading
// has figures worth showing.
pub fn Reading.is_complete(self) -> Bool { @problems.is_empty() }

// What a line takes from those before it. One that's refused still passes on what was read of it.
type Carried { date: Expiry = none, ticker: Text? = none, joining: Joining = Joining() }

pub fn read(notes: Str, today: Date, size: ContractSize) -> Reading {
  var reading = Reading { spot: first_spot(notes, today) }
  var carried = Carried {}
  var room = max_legs
  for index, line in notes.lines() {
    orders = read_line(
      tokens.scan(line, index + 1, today),
      edit carried,
      reading.spot,
      size,
      room,
    ) catch problem {
      reading.problems.push(problem)
      continue
    }

    room -= orders.sum(order => order.legs.size)
    reading.orders.append(orders)
  }

  reading.ticker = carried.ticker
  reading.with_stock_dated()
}

// A spot holds for the lines above it too, and while its own line is half typed.
fn first_spot(notes: Str, today: Date) -> Spot? {
  for index, line in notes.lines() {
    if not tokens.may_have_spot(line) { continue }
    found = tokens.scan_past_mistakes(line, index + 1, today)
    if clause.first_spot(found) is some(spot) { return spot }
  }

  none
}

// Gives a line's orders, or refuses it at its first mistake. The line has to fit the rest of the
// trade, which has one ticker, one spot, and `room` for only so many more legs.
fn read_line(
  line: [Token],
  edit carried: Carried,
  spot: Spot?,
  size: ContractSize,
  room: Int,
) -> List<Order> {
  carried.joining.start_line(line)
  settle_ticker(line, edit carried.ticker)

  clauses = clause.clauses(line, trade_spot: spot)
  dates = dating.Line { tokens: line, clauses }
  var orders = List<Order>()
  for i, clause in clauses {
    check_spot(clause, spot)
    date = dates.date_of(i, edit carried.date)
    if clause.is_heading() { continue }

    carried.joining.add_order(clause)
    orders.push(Order(clause, date, spot, size))
    check_room(orders, room, clause.place)
  }

  dates.check_no_date_left_over()
  orders
}

// The first ticker that's written is the whole trade's, and any other is refused.
fn settle_ticker(line: [Token], edit ticker: Text?) {
  claim if old ticker is some(first) { ticker == some(first) }
  claim if succeeds {
    every token in line {
      if token.piece is :ticker(name) { ticker == some(name) }
    }
  }

  for token in line {
    :ticker(name) = token.piece else continue
    if ticker is some(first) and first != name {
      refuse(token.place, "A trade has one ticker, but this one has both {first} and {name}.")
    }

    ticker = name
  }
}

fn check_spot(clause: Clause, spot: Spot?) {
  if spot is some(first) and clause.spot is some((own, place)) and own != first {
    refuse(
      place,
      "A trade has one spot, but this one has both {figures.decimal(first)} and {figures.decimal(own)}.",
    )
  }
}

fn check_room(orders: [Order], room: Int, place: Place) {
  if orders.sum(it => it.legs.size) > room {
    refuse(place, "A trade can have at most {max_legs} legs.")
  }
}

// Shares don't expire, so unless they have a date of their own, they go with the earliest option.
// A date that has only carried on to them doesn't count, or the order of the lines would matter.
fn Reading.with_stock_dated(self) -> Reading {
  @moved_to_earliest_option(@legs(), it => it.is_undated_stock)
}

// A trade of shares alone is compared on the other trade's earliest option. It has no option to
// override a date that has carried on, so that date stands, and only shares with none are moved.
pub fn Reading.compared_with(self, other: Reading) -> Reading {
  if @legs().any(leg => leg.is_option()) or @different_tickers(other) is not none { return self }

  @moved_to_earliest_option(other.legs(), it => it.legs[0].leg.expiry is none)
}

fn Reading.moved_to_earliest_option(self, among: [Leg], moves: fn(Order) -> Bool) -> Reading {
  earliest = trade.earliest_option(among) else return self
  Reading { ..self, orders: @orders.map(it => if moves(it) { it.on(earliest.expiry) } else { it }) }
}

// A trade with no ticker could be on the other's.
pub fn Reading.different_tickers(self, other: Reading) -> (Text, Text)? {
  (own, others) = (try @ticker, try other.ticker)
  if own == others { none } else { (own, others) }
}

// The other trade's curves, if they may be shown beside this one's.
pub fn Reading.rival_curves(self, other: Reading) -> List<Curve> {
  spec are_apart = @ticker is some(a) and other.ticker is some(b) and a != b
  claim if are_apart or not other.problems.is_empty() {
    result.is_empty()
  } else {
    result == trade.curves(other.legs())
  }

  if other.is_complete() and @different_tickers(other) is none {
    trade.curves(other.legs())
  } else {
    []
  }
}
