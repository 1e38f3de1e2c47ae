// Sorts a line's tokens into clauses, each of which says
//
//     [side] [quantity] [ticker] [dates] strikes [ratio] structure [@ premiums [cr or db]] [ref spot]
//
// The dates, strikes, ratio and structure may come in any order, and the ticker anywhere between
// the side and the strikes.
import time { Date }
import ./prices { Number, Quote }
import ./problem { Place, refuse, refuse_unknown }
import ./tokens { Direction, Piece, Side, Token }
import ../payoff/price { Price }
import ../payoff/spot { Spot, whole_spot }

pub data Clause {
  place: Place,
  // Which of the line's tokens is its last.
  last_token: Size = 0,
  side: Side? = none,
  quantity: Price? = none,
  dates: List<Date> = [],
  strikes: List<Quote> = [],
  ratio: (Int, Int)? = none,
  words: List<Text> = [],
  premiums: List<Quote> = [],
  direction: Direction? = none,
  spot: (Spot, Place)? = none,
  // It names a ticker, which is the whole trade's.
  has_ticker: Bool = false,
  // Where it has a ticker after its strikes.
  late_ticker: Place? = none,
  // A number before the @ is in dollars or in contracts, so it can't be a number of shares.
  has_unit: Bool = false,
}

// A heading orders nothing. It only gives a date, a ticker, a spot or several of those.
pub fn Clause.is_heading(self) -> Bool {
  @dates.size <= 1
    and self == Clause {
      place: @place,
      last_token: @last_token,
      dates: @dates,
      has_ticker: @has_ticker,
      spot: @spot,
    }
}

type Reader { tokens: [Token], trade_spot: Spot? = none, at: Size = 0 }

pub fn clauses(line: [Token], trade_spot: Spot? = none) -> List<Clause> {
  var reader = Reader { tokens: line, trade_spot }
  var found = List<Clause>()
  while reader.at < line.size {
    if not reader.skip(:separator) { found.push(reader.clause()) }
  }

  found
}

fn Reader.peek(self, ahead: Size = 0) -> Piece? { @tokens.get(@at + ahead)?.piece }

fn Reader.skip(edit self, piece: Piece) -> Bool {
  is_there = @peek() == some(piece)
  if is_there { @at += 1 }
  is_there
}

// A side starts the next clause, so "+1 100c -1 110c" needs no comma.
fn Reader.is_at_end(self) -> Bool { @peek() is none | some(:separator) | some(:side(_)) }

fn Reader.is_past_order(self) -> Bool { @is_at_end() or @peek() is some(:spot) }

fn Reader.refuse_here(self, message: Str) -> never {
  refuse(@tokens[min(@at, @tokens.size - 1)].place, message)
}

fn Reader.clause(edit self) -> Clause {
  var clause = Clause { place: @tokens[@at].place }
  if @peek() is some(:side(side)) {
    clause.side = side
    @at += 1
  }

  start = @at
  if @peek() is some(:ticker(_)) { @read_term(edit clause) }
  clause.quantity = @quantity()
  while not @is_past_order() and @peek() is not some(:at) { @read_term(edit clause) }
  clause.has_unit = @tokens[start..@at].any(it => it.is_in_dollars or it.piece == :contracts)
  if @skip(:at) { @read_premiums(edit clause) }
  if @skip(:spot) { clause.spot = @spot() }

  clause.last_token = @at - 1
  clause.place = clause.place.through(@tokens[clause.last_token].place)
  clause
}

// The first number is a quantity unless the structure comes next, as it does in "100c".
fn Reader.quantity(edit self) -> Price? {
  some(:number(quantity)) = @peek() else return none
  if @peek(ahead: 1) is not some(
    :number(_) | :at_the_money | :times | :contracts | :ticker(_) | :date(_) | :ratio(_, _)
  ) {
    return none
  }

  if @tokens[@at].is_in_dollars {
    @refuse_here("A quantity isn't in dollars. An order looks like: buy 10 Mar 100c @ 4.20")
  }

  @at += 1
  _ = @skip(:times) or @skip(:contracts)
  quantity
}

fn Reader.read_term(edit self, edit clause: Clause) {
  match @tokens[@at].piece {
    :number(_) | :at_the_money if clause.strikes.is_empty() => {
      clause.strikes = @quotes(are_strikes: true)
    }
    :number(_) | :at_the_money => @refuse_extra_number(clause)
    :date(_) if clause.dates.is_empty() => clause.dates = @dates()
    :date(_) => @refuse_here("This order already has a date.")
    :ratio(bought, sold) if clause.ratio is none => {
      clause.ratio = (bought, sold)
      @at += 1
    }
    :ticker(_) => {
      clause.has_ticker = true
      if not clause.strikes.is_empty() { clause.late_ticker = @tokens[@at].place }
      @at += 1
    }
    :word(word) => {
      clause.words.push(word)
      @at += 1
    }
    else => @refuse_here("This is out of place. An order looks like: buy 10 Mar 100c @ 4.20")
  }
}

// A number has come after the strikes, and either it or a word before it is at fault.
fn Reader.refuse_extra_number(self, clause: Clause) -> never {
  (word, place) = @lower_case_ticker(clause) else @refuse_here(
    "This is one number too many. The quantity goes first, strikes are joined by /, and a premium follows @."
  )

  refuse_unknown(place, word, "A ticker goes in capitals, as in {word.upper_ascii()}.")
}

// The word that has made a quantity look like a strike, as aapl has in "buy 10 aapl 200c".
fn Reader.lower_case_ticker(self, clause: Clause) -> (Text, Place)? {
  if clause.has_ticker or clause.quantity is not none or clause.strikes.size > 1 { return none }

  word = try clause.words.first()
  token = @tokens[..@at].last_where(it => it.piece == :word(word)) else panic("it has been read")
  if not tokens.could_be_ticker(word) or @touches_number(token.place) { return none }
  (word, token.place)
}

// Capitals wouldn't make a ticker of the k in 10k.
fn Reader.touches_number(self, place: Place) -> Bool {
  @tokens.any(it => {
    it.piece is :number(_) and (it.place.end == place.start or it.place.start == place.end)
  })
}

fn Reader.quotes(edit self, are_strikes: Bool = false) -> List<Quote> {
  start = @tokens[@at].place
  var numbers: List<Number> = [@number(are_strikes)]
  while @skip(:slash) { numbers.push(@number(are_strikes)) }
  prices.resolve(numbers, @trade_spot, start.through(@tokens[@at - 1].place))
}

fn Reader.number(edit self, is_strike: Bool) -> Number {
  if is_strike and @skip(:at_the_money) { return Number { value: whole_spot, unit: :at_the_money } }

  some(:number(value)) = @peek() else @refuse_here("A number has to follow the /.")
  is_in_dollars = @tokens[@at].is_in_dollars
  @at += 1
  if not @skip(:percent) {
    return Number { value, unit: if is_in_dollars { :dollars } else { :unsaid } }
  }

  if is_in_dollars {
    refuse(@tokens[@at - 1].place, "A price is in dollars or a percent, and not both.")
  }

  Number { value, unit: :percent }
}

fn Reader.dates(edit self) -> List<Date> {
  var found = List<Date>()
  loop {
    some(:date(date)) = @peek() else @refuse_here("A date has to follow the /.")
    found.push(date)
    @at += 1
    if not @skip(:slash) { return found }
  }
}

fn Reader.read_premiums(edit self, edit clause: Clause) {
  if @peek() is some(:side(_)) {
    @refuse_here("A premium has no sign. Write a credit as @ 0.50 cr.")
  }

  if @peek() is not some(:number(_)) { @refuse_here("A premium has to follow the @.") }

  clause.premiums = @quotes()
  if @peek() is some(:word(word)) and tokens.direction_of(word) is some(direction) {
    clause.direction = direction
    @at += 1
  }

  if not @is_past_order() {
    @refuse_here("The premium ends an order. Start the next with buy, sell or a new line.")
  }
}

fn Reader.spot(edit self) -> (Spot, Place) {
  spot = @peek_spot() else @refuse_here("A spot is a price above zero, as in ref 200.")
  @at += 1
  if not @is_at_end() {
    @refuse_here("A spot is one price in dollars. It stands alone, or at the end of an order.")
  }

  (spot, @tokens[@at - 1].place)
}

fn Reader.peek_spot(self) -> Spot? {
  some(:number(price)) = @peek() else return none
  Spot.of(price)
}

// The rest of the line needn't make sense.
pub fn first_spot(line: [Token]) -> Spot? {
  for i, token in line {
    if token.piece is :spot and Reader { tokens: line, at: i + 1 }.peek_spot() is some(spot) {
      return spot
    }
  }

  none
}
