// Generated orders, with their shorthand and the legs that README.md says they stand for. The files
// in model/ import nothing from the page, so that one slip can't change both. The tests that
// compare the two are in against_model/.

pub const dollar = 10_000

pub type Kind = call | put | stock

// These dates have years, so they mean the same on any day.
pub table Day | written: Str | shown: Str {
  undated     | ""           | "No date"
  march       | "Mar27"      | "19 Mar 2027"
  april       | "5apr27"     | "5 Apr 2027"
  january     | "2028-01-21" | "21 Jan 2028"
}

// `shares` is negative if the leg is sold. `strike` and `paid` are in ten-thousandths of a dollar.
pub data Position { kind: Kind, shares: i128, strike: i128, paid: i128, day: Day }

// In `legs`, "-2cB" sells two calls at the second lowest strike.
pub table Shape | word: Str      | legs: Str {
  call          | "c"            | "+1cA"
  put           | "put"          | "+1pA"
  stock         | "shares"       | "+1sA"
  call_spread   | "cs"           | "+1cA -1cB"
  put_spread    | "put spread"   | "-1pA +1pB"
  straddle      | "straddle"     | "+1cA +1pA"
  strangle      | "strangle"     | "+1pA +1cB"
  risk_reversal | "rr"           | "-1pA +1cB"
  collar        | "collar"       | "+1pA -1cB"
  synthetic     | "synthetic"    | "+1cA -1pA"
  call_fly      | "fly"          | "+1cA -2cB +1cC"
  put_fly       | "put fly"      | "+1pA -2pB +1pC"
  iron_fly      | "iron fly"     | "-1pA +1pB +1cB -1cC"
  call_condor   | "condor"       | "+1cA -1cB -1cC +1cD"
  put_condor    | "put condor"   | "+1pA -1pB -1pC +1pD"
  iron_condor   | "ic"           | "-1pA +1pB +1cC -1cD"
  box_spread    | "box"          | "+1cA -1pA -1cB +1pB"
  call_calendar | "cal"          | "-1cA +1cA"
  put_calendar  | "put calendar" | "-1pA +1pA"
}

pub table Side | written: Str | sign: Int {
  unsaid       | ""           | 1
  buy          | "buy "       | 1
  plus         | "+"          | 1
  sell         | "sell "      | -1
  minus        | "-"          | -1
}

pub type Pricing = each_leg | net | credit | debit | missing

// There are few strikes, so that legs often share one.
const strike_ladder = [100_000, 200_000, 300_000, 325_000, 400_000, 500_625, 600_000, 12_500_000]
const premium_ladder = [10_000, 0, 40_000, 13_500, 100_000, 21_250, 1, 20_000]

pub type Small = Int where 1 <= it <= 4
pub type Rung = Int where 0 <= it <= 7

pub data Deal {
  shape: Shape,
  side: Side = :buy,
  count: Small = 1,
  day: Day = :undated,
  lowest: Small = 1,
  has_wide_wing: Bool = false,
  is_downward: Bool = false,
  ratio: (Small, Small)? = none,
  pricing: Pricing = :each_leg,
  premium: Rung = 0,
}

// A trade has at least one order.
pub type Deals = List<Deal> where 1 <= it.size <= 6

type Part { weight: Int, kind: Kind, strike: Int }

// The legs of one bought unit, in the order that their premiums are written.
fn Deal.parts(self) -> List<Part> {
  parts = @shape.legs.split(' ').map(leg => {
    weight = leg[..2].to_int() else panic("a leg starts with its weight")
    (bought, sold) = @written_ratio() else (1, 1)
    rank = Int(leg[3] - 'A')
    Part {
      weight: weight * if weight > 0 { bought } else { sold },
      kind: if leg[2] == 'c' { :call } else if leg[2] == 'p' { :put } else { :stock },
      strike: strike_ladder[@lowest - 1 + rank + if @has_wide_wing and rank > 0 { 1 } else { 0 }],
    }
  })

  has_own_strikes = Set.of(parts.map(it => it.strike)).size == parts.size
  if @is_downward and has_own_strikes { parts.reversed() } else { parts }
}

fn Deal.written_ratio(self) -> (Small, Small)? {
  if @shape is :call_spread | :put_spread { @ratio } else { none }
}

fn Deal.is_calendar(self) -> Bool { @shape is :call_calendar | :put_calendar }

// Only several legs of one date can have a net premium.
pub fn Deal.written_pricing(self) -> Pricing {
  if @shape == :stock { return :each_leg }
  if @pricing != :missing and (@parts().size == 1 or @is_calendar()) { :each_leg } else { @pricing }
}

pub fn Deal.premium_of(self, leg: Int) -> Int { premium_ladder[(@premium + 3 * leg) % 8] }

fn Deal.calendar_days(self) -> List<Day> {
  if @day == :april { [:april, :january] } else { [:march, :april] }
}

fn typed(amount: Int) -> Text {
  if amount % dollar == 0 { return "{amount / dollar}" }
  "{amount / dollar}.{(amount % dollar).zero_pad(4)}"
}

fn Deal.shorthand(self, unit: Str) -> Text {
  days = if @is_calendar() { @calendar_days() } else { [@day] }
  start = "{@side.written}{@count} {days.map(it => Text(it.written)).join("/")}"
  if @shape == :stock { return "{start} shares @ {typed(@parts()[0].strike)}{unit}" }

  strikes = Set.of(@parts().map(it => it.strike)).map(it => typed(it)).join("/")
  ratio = if @written_ratio() is some((bought, sold)) { " {bought}x{sold}" } else { "" }
  premiums = match @written_pricing() {
    :each_leg =>
      " @ {List.filled_by(@parts().size, i => typed(@premium_of(i))).join("{unit}/")}{unit}"
    :net => " @ {typed(@premium_of(0))}{unit}"
    :credit => " @ {typed(@premium_of(0))}{unit} cr"
    :debit => " @ {typed(@premium_of(0))}{unit} db"
    :missing => ""
  }

  "{start} {strikes}{unit}{ratio} {@shape.word}{premiums}"
}

// With a `unit` of %, each price is written as a percent of the spot.
pub fn shorthand(deals: [Deal], unit: Str = "") -> Text {
  deals.map(it => it.shorthand(unit)).join("\n")
}

pub fn price_of(written: Int, spot: Int?) -> i128 {
  whole = spot else return written
  millionths = i128(whole) * written
  millionths / 1_000_000 + if millionths % 1_000_000 >= 500_000 { 1 } else { 0 }
}

fn Deal.positions(self, carried: Day, contract: Int, spot: Int?) -> List<Position> {
  size = @count * if @shape == :stock { 1 } else { contract }
  var found = List<Position>()
  for i, part in @parts() {
    shares = @side.sign * size * part.weight

    // It makes no difference to the payoff which leg has a net premium.
    net = if i == 0 { size * price_of(@premium_of(0), spot) } else { 0 }
    paid = match @written_pricing() {
      :each_leg => if part.kind == :stock { 0 } else { shares * price_of(@premium_of(i), spot) }
      :net => @side.sign * net
      :credit => -net
      :debit => net
      :missing => 0
    }

    day = if @is_calendar() { @calendar_days()[i] } else { carried }
    found.push(Position { kind: part.kind, shares, strike: price_of(part.strike, spot), paid, day })
  }

  found
}

// The days are listed from the earliest, and no date counts as the earliest of all.
pub fn earliest_option(legs: [Position]) -> Day? {
  Day.all.first_where(day => legs.any(it => it.kind != :stock and it.day == day))
}

// `contract` is how many shares an option contract is on. With a spot, the prices are percents.
pub fn positions(deals: [Deal], contract: Int, spot: Int? = none) -> List<Position> {
  var found = List<List<Position>>()
  var carried = Day.undated
  for deal in deals {
    if deal.day != :undated and not deal.is_calendar() { carried = deal.day }
    found.push(deal.positions(carried, contract, spot))
  }

  if earliest_option(found.flat_map(it => it)) is some(earliest) {
    for i, deal in deals {
      if deal.shape == :stock and deal.day == :undated { found[i][0].day = earliest }
    }
  }

  found.flat_map(it => it)
}
