// The things that one order can name, and the legs that buying each of them stands for.
import time { Date }
import ./dates
import ../payoff/leg { Kind }

// `strike` and `date` count from the lowest and the earliest that the order gives. A negative
// `weight` is sold.
pub data Part { weight: Int, kind: Kind, strike: Size, date: Size = 0 }

pub table Structure | label: Str       | spellings: Str                | undated_sample: Str {
  call              | "call"           | ""                            | "100c"
  put               | "put"            | ""                            | "100p"
  stock             | "stock"          | "share,sh"                    | "100 shares @ 98"
  call_spread       | "call spread"    | "cs"                          | "100/110 cs"
  put_spread        | "put spread"     | "ps"                          | "90/100 ps"
  straddle          | "straddle"       | "strad"                       | "100 straddle"
  strangle          | "strangle"       | "strang"                      | "95/105 strangle"
  risk_reversal     | "risk reversal"  | "rr,risky"                    | "95/105 rr"
  collar            | "collar"         | "fence"                       | "95/105 collar"
  synthetic         | "synthetic"      | "synth"                       | "100 synthetic"
  call_fly          | "call butterfly" | "fly,butterfly,call fly,cfly" | "90/100/110 fly"
  put_fly           | "put butterfly"  | "put fly,pfly"                | "90/100/110 put fly"
  iron_fly          | "iron butterfly" | "iron fly,ifly"               | "90/100/110 iron fly"
  call_condor       | "call condor"    | "condor"                      | "90/95/105/110 condor"
  put_condor        | "put condor"     | "pcondor"                     | "90/95/105/110 put condor"
  iron_condor       | "iron condor"    | "ic"                          | "90/95/105/110 ic"
  box_spread        | "box"            | "box spread"                  | "95/105 box"
  call_calendar     | "call calendar"  | "cal,calendar,call cal"       | "100 call cal"
  put_calendar      | "put calendar"   | "put cal"                     | "100 put cal"
}

// Takes any of a structure's names, in the singular or the plural.
pub fn Structure.named(words: [Text]) -> Structure? {
  name = words.map(word => Text(in_full(word))).join(" ")
  spelled(name) else spelled(try name.strip_suffix("s"))
}

pub fn is_in_a_name(word: Str) -> Bool {
  Structure.named([word]) is not none
    or Structure.all.any(it => it.names().any(name => name.split(' ').any(part => part == word)))
}

table in_full(word: Str) -> Str {
  "c"  => "call"
  "p"  => "put"
  else => word
}

fn spelled(words: Str) -> Structure? { Structure.all.first_where(it => it.names().has(words)) }

pub fn Structure.names(self) -> List<Text> {
  [Text(@label)] + @spellings.split(',').filter(it => not it.is_empty()).map(it => Text(it))
}

// An order to give as advice. A calendar's dates have years, so it can be read on any day.
pub fn Structure.sample(self) -> Text { @sample_with("Mar27/Jun27") }

// An order to trade today, with a calendar's dates still to come.
pub fn Structure.sample_on(self, today: Date) -> Text { @sample_with(dates.next_quarters(today)) }

fn Structure.sample_with(self, calendar_dates: Str) -> Text {
  if @is_calendar() { "{calendar_dates} {@undated_sample}" } else { @undated_sample }
}

// The parts are in the order that their premiums are written in.
pub fn Structure.parts(self) -> List<Part> {
  match self {
    :call => [call(1, 0)]
    :put => [put(1, 0)]
    :stock => [Part { weight: 1, kind: :stock, strike: 0 }]
    :call_spread => [call(1, 0), call(-1, 1)]
    :put_spread => [put(-1, 0), put(1, 1)]
    :straddle => [call(1, 0), put(1, 0)]
    :strangle => [put(1, 0), call(1, 1)]
    :risk_reversal => [put(-1, 0), call(1, 1)]
    :collar => [put(1, 0), call(-1, 1)]
    :synthetic => [call(1, 0), put(-1, 0)]
    :call_fly => [call(1, 0), call(-2, 1), call(1, 2)]
    :put_fly => [put(1, 0), put(-2, 1), put(1, 2)]
    :iron_fly => [put(-1, 0), put(1, 1), call(1, 1), call(-1, 2)]
    :call_condor => [call(1, 0), call(-1, 1), call(-1, 2), call(1, 3)]
    :put_condor => [put(1, 0), put(-1, 1), put(-1, 2), put(1, 3)]
    :iron_condor => [put(-1, 0), put(1, 1), call(1, 2), call(-1, 3)]
    :box_spread => [call(1, 0), put(-1, 0), call(-1, 1), put(1, 1)]
    :call_calendar => [call(-1, 0), Part { ..call(1, 0), date: 1 }]
    :put_calendar => [put(-1, 0), Part { ..put(1, 0), date: 1 }]
  }
}

pub fn Structure.strike_count(self) -> Int { Set.of(@parts().map(it => it.strike)).size }

pub fn Structure.is_calendar(self) -> Bool { self is :call_calendar | :put_calendar }

fn call(weight: Int, strike: Size) -> Part { Part { weight, kind: :call, strike } }

fn put(weight: Int, strike: Size) -> Part { Part { weight, kind: :put, strike } }
