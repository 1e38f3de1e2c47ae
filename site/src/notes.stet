// All that a person has written, which is what's saved and shared.
import json { Json }
import ./shorthand/order { ContractSize }

pub table Trade | letter: Str {
  first         | "A"
  second        | "B"
}

pub fn Trade.other(self) -> Trade {
  if self == :first { :second } else { :first }
}

// The second trade is kept while it's put away, so closing its pad loses nothing.
pub data Notes {
  first: Text,
  second: Text = "",
  is_comparing: Bool = false,
  size: ContractSize = :hundred,
}

pub Notes is Json
