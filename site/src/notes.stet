// All that a person has written, which is what's saved and shared.
import json { Json }
import time { Date }
import ./shorthand/order { ContractSize }
import ./shorthand/years { WithYears }

pub table Trade | letter: Str {
  first         | "A"
  second        | "B"
}

pub fn Trade.other(self) -> Trade {
  if self == :first { :second } else { :first }
}

// The second trade is kept while it's put away, so closing its pad loses nothing.
pub data Notes {
  first: Text,
  second: Text = "",
  is_comparing: Bool = false,
  size: ContractSize = :hundred,
  // The day that a date with no year counts from. Examples have none, and nor do notes from before
  // it was saved, so theirs count from the day when they're opened.
  day: Date? = none,
}

pub Notes is Json

pub fn Notes.text(self, which: Trade) -> Str {
  if which == :first { @first } else { @second }
}

// A link leaves out a second trade that's put away, since its sender can't see that it's there.
pub fn Notes.on_show(self) -> Notes {
  if @is_comparing { self } else { Notes { ..self, second: "" } }
}

// The same trades, as they have to be written on another day.
pub fn Notes.on(self, day: Date) -> Notes {
  (first, second) = (@with_years(:first, day).text, @with_years(:second, day).text)
  Notes { ..self, first, second, day }
}

pub fn Notes.with_years(self, which: Trade, day: Date) -> WithYears {
  years.write_in(@text(which), @day else day, day)
}

// Whether nothing but the passing of time tells them apart.
pub fn Notes.is_same_as(self, other: Notes) -> Bool {
  (some(day), some(other_day)) = (@day, other.day) else return self == other
  if day < other_day { @on(other_day) == other } else { other.on(day) == self }
}
