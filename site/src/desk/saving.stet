// Keeps the notes in the browser. Each tab works on its own copy, and the next one to open starts
// from the latest edit. Someone's own notes go on the shelf before other notes take their place.
import storage
import ./clock
import ./shelf
import ../examples
import ../notes { Notes }

live slot = storage.slot("notes", examples.all(clock.today)[0].notes, on.outside_change: give_way())

// The notes that the browser has, which may be another tab's.
pub live stored = @slot.value

// This tab's notes as they were last edited or opened, which is how they're saved and put aside.
// They lack any years that have been written into the pads since.
pub var last_edit = opened(@stored)

// It's false while the stored notes are another tab's.
var is_saved = true

// Notes from a place where it's already tomorrow keep any year that they need here.
fn opened(notes: Notes) -> Notes {
  if notes.day is some(day) and day <= clock.today { notes } else { notes.on(clock.today) }
}

// Notes that had no day have just been given one, and have to keep it at the next visit.
task save_on_opening {
  if not @slot.is_unreadable { save() }
}

// Writing in a year isn't an edit, so it saves nothing, and can't overwrite another tab's notes.
pub fn save_if_edited(in_pads: Notes) {
  if in_pads == @last_edit.on(clock.today) { return }

  @last_edit = in_pads
  save()
}

// Puts this tab's notes aside, and saves `next` in their place. If those came off the shelf, they
// stay there until they've been saved.
pub fn switch_to(next: Notes) {
  put_aside(@last_edit)
  @last_edit = opened(next)
  save()
  if not @slot.has_failed {
    shelf.remove(next)
    shelf.remove(@last_edit)
  }
}

// The tab whose notes this overwrites may have been closed, so they're put aside from here.
fn save() {
  if not @last_edit.is_same_as(@stored) {
    if not @is_saved { put_aside(@stored) }
    @slot.set(@last_edit)
  }

  @is_saved = true
}

// Once another tab has saved its notes, these would go with this tab.
fn give_way() {
  was_saved = @is_saved
  @is_saved = @last_edit.is_same_as(@stored)
  if was_saved and not @is_saved { put_aside(@last_edit) }
}

fn put_aside(notes: Notes) {
  if is_own_work(notes) { shelf.put(notes) }
}

pub fn is_own_work(notes: Notes) -> Bool {
  is_blank = notes.first.is_blank() and notes.second.is_blank()
  day = notes.day else clock.today
  not is_blank and not examples.all(day).any(it => it.notes.on(day) == notes.on(day))
}
