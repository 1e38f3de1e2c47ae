// How a card should give its break-evens as moves from the spot.
import ./deals { Position }
import ./trying { Fraction, runs }
import ./wording { series }

fn move(price: Fraction, spot: Int) -> Text {
  hundredths = (price.top - spot * price.bottom) * 10_000 / (spot * price.bottom)
  tenths = Int(hundredths.abs() + 5) / 10
  sign = if tenths == 0 { "" } else if hundredths < 0 { "−" } else { "+" }
  "{sign}{(tenths / 10).with_commas()}.{tenths % 10}%"
}

pub fn expected_moves(legs: [Position], spot: Int) -> Text? {
  found =
    runs(legs, 0).filter(it => it.sign == 0).map(run => wording.ends_as(run, it => move(it, spot)))
  if found.is_empty() or found == ["any price"] {
    none
  } else {
    "From spot: {series(found, "and")}"
  }
}
