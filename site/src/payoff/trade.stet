// A trade is any list of legs. It has one curve for each expiry.
import ./curve { Curve }
import ./leg { Expiry, Leg }

// Each expiry once, with undated legs first and then by date.
pub fn expiries(legs: [Leg]) -> List<Expiry> {
  claim every leg in legs { result.has(leg.expiry) }
  claim every expiry in result {
    any leg in legs { leg.expiry == expiry }
  }

  claim every j in 0..result.size {
    every i in 0..j { result[i] != result[j] }
  }

  var found = List<Expiry>()
  for leg in legs {
    if not found.has(leg.expiry) { found.push(leg.expiry) }
  }

  found.sort_by(rank)
  found
}

fn rank(expiry: Expiry) -> Int { expiry?.day_number() else Int.min_value() }

// An option with no date counts as the earliest.
pub fn earliest_option(legs: [Leg]) -> Leg? {
  claim (result is none) == every leg in legs { leg.kind == :stock }
  claim if result is some(found) {
    legs.has(found) and found.kind != :stock and every leg in legs {
      if leg.kind != :stock and found.expiry is some(day) {
        leg.expiry is some(other) and day.day_number() <= other.day_number()
      }
    }
  }

  legs.filter(leg => leg.is_option()).min_by(leg => rank(leg.expiry))
}

pub fn curves(legs: [Leg]) -> List<Curve> {
  // Each curve has all the legs of its own date and no others.
  claim every curve in result { curve.legs == legs.filter(leg => leg.expiry == curve.expiry) }

  // No leg is left out, and no date is split between two curves.
  claim every leg in legs {
    any curve in result { curve.expiry == leg.expiry }
  }

  claim every j in 0..result.size {
    every i in 0..j { result[i].expiry != result[j].expiry }
  }

  // No date is made up.
  claim every curve in result {
    any leg in legs { leg.expiry == curve.expiry }
  }

  expiries(legs).map(expiry => Curve(legs, expiry))
}
