// Keeps shorthand meaning what it did, as the days go by.
import time { Date }
import ./dates
import ./tokens

// `dates` are those that were given a year, as `text` now has them.
pub data WithYears { text: Text = "", dates: List<Text> = [] }

// Writes the year into each date that would mean another day today than it did when it was typed.
pub fn write_in(notes: Str, typed_on: Date, today: Date) -> WithYears {
  if typed_on == today { return WithYears { text: notes } }

  var written = WithYears {}
  for index, line in notes.split('\n').list() {
    if index > 0 { written.text.add("\n") }
    var copied: Size = 0
    for (meant, place) in tokens.dates_in(line, index + 1, typed_on) {
      date = line[place.start..place.end]
      if tokens.dates_in(date, index + 1, today).any(it => it.0 == meant) { continue }

      year = dates.year_digits(meant)
      written.text.add("{line[copied..place.end]}{year}")
      written.dates.push("{date}{year}")
      copied = place.end

      // In Mar.5c or Mar,100c, the year would run into the number, and the line would be refused.
      if line.bytes[copied..] is ['.' | ',', '0'..='9', ..] { written.text.add(" ") }
    }

    written.text.add(line[copied..])
  }

  written
}
