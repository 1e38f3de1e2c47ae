// A trader's word that would change the trade is never taken for a ticker.
import ./samples { legs_of, problems_of, read_notes }
import ../model/deals { Deals, shorthand }

test "bull, bear, ratio and sold are refused by name, and capitals aren't asked for" {
  (notes, word) = each(
    ("buy 10 bear call spread 100/110 @ 3", "bear"),
    ("buy 10 BEAR call spread 100/110 @ 3", "BEAR"),
    ("BUY 10 BULL PUT SPREAD 90/100 @ 3", "BULL"),
    ("BUY 10 RATIO CALL SPREAD 100/110 @ 1", "RATIO"),
    ("SOLD\n10 100c @ 4", "SOLD"),
  )
  expect problems_of(notes).size == 1
  message = problems_of(notes)[0]
  expect message.starts_with("1: “{word}” ") and not message.contains("capitals")
  expect message.contains("A ticker of that name needs a $") == (word != "bear")
}

const traders_words = ["bull", "bear", "ratio", "sold"]

// Each bit of `capitals` says whether one letter is a capital.
fn spelled(word: Str, capitals: u8) -> Text {
  List
    .filled_by(word.size, i => {
      if (capitals >> i) & 1 == 1 { word[i..i + 1].upper_ascii() } else { Text(word[i..i + 1]) }
    })
    .join("")
}

test "each is refused between any two words of any trade, however it's spelled" (
  deals: Deals,
  gap: u8,
  capitals: u8,
) {
  word = spelled(each(traders_words), each(0, capitals, 255))
  words = shorthand(deals).replace("\n", " \n ").split(' ').map(it => Text(it))
  at = Int(gap) % (words.size + 1)
  for joint in [" ", ", ", "\n"] {
    notes = [words[..at].join(" "), word, words[at..].join(" ")].join(joint)
    messages = read_notes(notes).problems.filter_map(it => {
      marked = notes.lines()[it.place.line - 1][it.place.start..it.place.end]
      if marked == word { it.message } else { none }
    })

    expect messages.size == 1 and messages[0].starts_with("“{word}” ")
    expect not messages[0].contains("capitals")
    expect messages[0].contains("needs a $, as in ${word}.") == (word == word.upper_ascii())
  }
}

test "none of them changes a trade from a note, or as a ticker with a $" (deals: Deals) {
  name = each(traders_words).upper_ascii()
  notes = "${name} # {name}\n{shorthand(deals)} # {name.lower_ascii()}"
  expect legs_of(notes) == legs_of(shorthand(deals)) and read_notes(notes).ticker == name
}

test "any other capitals are still a ticker" {
  name = each("BULLS", "BEA", "RATE", "SOLDE", "SELD")
  expect read_notes("buy 10 {name} 100c").ticker == name
}
