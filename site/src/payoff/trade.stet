// A trade is any list of legs. It has one curve for each expiry.
import ./curve { Curve }
import ./leg { Expiry, Leg }

// Each expiry once, with undated legs first and then by date.
pub fn expiries(legs: [Leg]) -> List<Expiry> {
  claim every leg in legs { result.has(leg.expiry) }
  claim every expiry in result {
    any leg in legs { leg.expiry == expiry }
  }

  claim every j in 0..result.size {
    every i in 0..j { result[i] != result[j] }
  }

  var found = List<Expiry>()
  for leg in legs {
    if not found.has(leg.expiry) { found.push(leg.expiry) }
  }

  found.sort_by(expiry => expiry?.day_number() else Int.min_value())
  found
}

pub fn curves(legs: [Leg]) -> List<Curve> {
  // Each curve has all the legs of its own date and no others.
  claim every curve in result { curve.legs == legs.filter(leg => leg.expiry == curve.expiry) }

  // No leg is left out, and no date is split between two curves.
  claim every leg in legs {
    any curve in result { curve.expiry == leg.expiry }
  }

  claim every j in 0..result.size {
    every i in 0..j { result[i].expiry != result[j].expiry }
  }

  // No date is made up.
  claim every curve in result {
    any leg in legs { leg.expiry == curve.expiry }
  }

  expiries(legs).map(expiry => Curve(legs, expiry))
}
