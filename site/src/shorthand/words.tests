// A trader's word that would change the trade is never taken for a ticker.
import ./samples { legs_of, problems_of, read_notes }

test "bull, bear, ratio and sold are refused by name, and capitals aren't asked for" {
  (notes, word) = each(
    ("buy 10 bear call spread 100/110 @ 3", "bear"),
    ("buy 10 BEAR call spread 100/110 @ 3", "BEAR"),
    ("BUY 10 BULL PUT SPREAD 90/100 @ 3", "BULL"),
    ("BUY 10 RATIO CALL SPREAD 100/110 @ 1", "RATIO"),
    ("SOLD\n10 100c @ 4", "SOLD"),
  )
  expect problems_of(notes).size == 1
  message = problems_of(notes)[0]
  expect message.starts_with("1: “{word}” ") and not message.contains("capitals")
  expect message.contains("A ticker of that name needs a $") == (word != "bear")
}
