// What's in the two pads.
import time { Date }
import extra/code_view { Mark }
import ./clock
import ./pad_field { PadField }
import ./saving
import ../notes { Notes, Trade }
import ../shorthand/order { ContractSize }

// The notes that a person sees and types into. Their dates always count from today.
pub var notes = saving.last_edit.on(clock.today)

// The dates in each pad that the page has given a year, for as long as they're there.
pub var years_written = years_due(saving.stored)

task forget_deleted_dates {
  restart on @notes

  @years_written.retain(((which, date)) => @notes.text(which).contains(date))
}

fn years_due(earlier: Notes) -> List<(Trade, Text)> {
  Trade.all.flat_map(which => earlier.with_years(which, clock.today).dates.map(it => (which, it)))
}

pub fn set_comparing(is_comparing: Bool) { @notes.is_comparing = is_comparing }

pub fn set_size(size: ContractSize) { @notes.size = size }

pub fn add_line(which: Trade, line: Str) {
  var next = copy @notes
  edit text = if which == :first { next.first } else { next.second }
  if not text.is_empty() and not text.ends_with("\n") { text.add("\n") }
  text.add(line)
  rewrite(next)
}

// Shows the notes that have just been opened, which were `as_given` before any year went in.
pub fn show_opened(as_given: Notes) {
  @years_written = years_due(as_given)
  rewrite(saving.last_edit.on(clock.today))
}

// Keeps each date on the day that it meant, now that `last_day` is over.
pub fn write_in_years(last_day: Date) {
  @years_written.extend(years_due(@notes))
  rewrite(saving.last_edit.on(clock.today), last_day: last_day)
}

// Every change to a pad's text, other than typing, has to go through here.
fn rewrite(next: Notes, last_day: Date? = none) {
  for which in Trade.all {
    if next.text(which) != @notes.text(which) { pad_field.renew(which, last_day) }
  }

  @notes = next
}

// This view is here because only a var's own file can tie a field to it.
pub view NotesField(which: Trade, marks: [Mark]) {
  match which {
    :first => <PadField which={which} text={edit @notes.first} marks={marks}/>
    :second => <PadField which={which} text={edit @notes.second} marks={marks}/>
  }
}
