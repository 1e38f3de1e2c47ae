// All that a person has written, which is what's saved and shared.
import json { Json }
import ./shorthand/order { ContractSize }

pub table Trade | letter: Str {
  first         | "A"
  second        | "B"
}

pub fn Trade.other(self) -> Trade {
  if self == :first { :second } else { :first }
}

// The second trade is kept while it's put away, so closing its pad loses nothing.
pub data Notes {
  first: Text,
  second: Text = "",
  is_comparing: Bool = false,
  size: ContractSize = :hundred,
}

pub Notes is Json

// A link leaves out a second trade that's put away, since its sender can't see that it's there.
pub fn Notes.on_show(self) -> Notes {
  if @is_comparing { self } else { Notes { ..self, second: "" } }
}
