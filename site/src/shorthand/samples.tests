// Days and shorthand for the tests, which read it on a fixed day.
import time { Date }
import ./order { ContractSize }
import ./reading { Reading }
import ../payoff/curve { Curve }
import ../payoff/leg { Leg }
import ../payoff/trade

// It's a Friday.
pub const today = Date { year: 2027, month: 1, day: 8 }

pub fn day(text: Str) -> Date { Date.parse(text) else panic("that's a date") }

pub fn days_on(count: Int, from: Date = today) -> Date {
  from.plus_days(count) else panic("that's a date")
}

pub fn read_notes(notes: Str, size: ContractSize = :one) -> Reading {
  reading.read(notes, today, size)
}

pub fn legs_of(notes: Str, size: ContractSize = :one) -> List<Leg> {
  found = read_notes(notes, size: size)
  if found.problems.first() is some(problem) { panic("{notes}: {problem.message}") }
  found.legs()
}

pub fn curve_of(notes: Str, size: ContractSize = :one) -> Curve {
  [curve] = trade.curves(legs_of(notes, size: size)) else panic("{notes} should have one expiry")
  curve
}

pub fn problems_of(notes: Str) -> List<Text> {
  read_notes(notes).problems.map(it => "{it.place.line}: {it.message}")
}
