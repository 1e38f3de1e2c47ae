// What's on the desk: the notes, and all that follows from them.
import browser
import locale
import storage
import time
import extra/code_view { CodeField, Mark }
import widgets/toasts
import ./desk/pick
import ./desk/trades
import ./examples
import ./notes { Notes, Trade }
import ./shelf
import ./shorthand/order { ContractSize }
import ./shorthand/years

pub var today = local_day()

fn local_day() -> time.Date { locale.local_date(Clock.now()) else time.date(Clock.now()) }

// A desk may leave the page open for weeks.
task follow_the_day {
  loop {
    await sleep(1m)
    catch_up()
  }
}

// Writing in a year isn't an edit, so it saves nothing, and can't overwrite another tab's notes.
pub fn catch_up() {
  save_any_edit()
  if local_day() == @today { return }

  last_day = @today
  @today = local_day()
  @years_written.extend(years_due(@written))
  rewrite(@typed.on(@today), last_day: last_day)
}

// How many times the page has changed each pad's text. The browser would apply its old undo steps
// to the new text, and make up a trade, so each change gets a new field that has none.
var rewrites = [0, 0]

// Every change to a pad's text, other than typing, has to go through here. If it only writes in
// years, `last_day` is the day that the text counted from.
fn rewrite(next: Notes, last_day: time.Date? = none) {
  for which in Trade.all {
    if next.text(which) == @written.text(which) { continue }
    @rewrites[Int(which)] += 1
    keep_place(which, last_day)
  }

  @written = next
}

// Gives a pad's new field the old one's focus and scrolling, and its selection if years are all
// that's new. That's done in time for a key that's being pressed to land there.
action keep_place(which: Trade, last_day: time.Date?) {
  overlap if running

  (old_field, old_scroller) = field_of(which) else return
  has_focus = document.active_element?.id == which.name
  (left, top) = (old_scroller.scroll_left, old_scroller.scroll_top)
  await next_draw()

  (field, scroller) = field_of(which) else return
  if last_day is some(day) {
    field.set_selection_range(
      offset_with_years(old_field.value, old_field.selection_start, day),
      offset_with_years(old_field.value, old_field.selection_end, day),
    )
  }

  if has_focus { field.focus(prevent_scroll: true) }
  scroller.scroll_to(left, top)
}

// A pad's field, and the element around it that scrolls.
fn field_of(which: Trade) -> (HTMLTextAreaElement, Element)? {
  field = try document.get_element_by_id(which.name)?.as<HTMLTextAreaElement>()
  (field, try field.closest(".code-field"))
}

fn offset_with_years(text: Str, offset: Int, last_day: time.Date) -> Int {
  years.write_in(String.slice(text, 0, offset), last_day, @today).text.utf16_size()
}

live saved = storage.slot("notes", examples.all(@today)[0].notes, on.outside_change: give_way())

// Each tab works on its own copy, and the next one to open starts from the latest edit.
// These are the notes as they were last edited or opened, which is how they're saved and put aside.
var typed = opened(@saved.value)

// The same notes as the pads have them today.
pub var written = @typed.on(@today)

// The dates in each pad that the page has given a year.
pub var years_written = years_due(@saved.value)

// Notes from a place where it's already tomorrow keep any year that they need here.
fn opened(notes: Notes) -> Notes {
  if notes.day is some(day) and day <= @today { notes } else { notes.on(@today) }
}

fn years_due(notes: Notes) -> List<(Trade, Text)> {
  Trade.all.flat_map(which => notes.with_years(which, @today).dates.map(date => (which, date)))
}

// It's false while the notes that are saved are another tab's.
var is_saved = true

pub fn set_comparing(is_comparing: Bool) {
  @written.is_comparing = is_comparing
  trades.show(:first)
}

pub fn set_size(size: ContractSize) { @written.size = size }

pub fn add_line(line: Str) {
  var next = copy @written
  edit text = if trades.shown == :first { next.first } else { next.second }
  if not text.is_empty() and not text.ends_with("\n") { text.add("\n") }
  text.add(line)
  rewrite(next)
}

// Puts other notes on the desk. If that covers up someone's own work, they're offered it back.
pub fn open(next: Notes, message: Str) {
  catch_up()
  if is_own_work(@typed) and next.on(@today) != @written { offer_back(@typed, message) }
  replace_notes(next)
}

action offer_back(earlier: Notes, message: Text) {
  overlap if running

  if await toasts.show_with_button(message, "Undo", duration: 20s) { replace_notes(earlier) }
}

pub fn replace_notes(next: Notes) {
  catch_up()
  put_aside(@typed)
  @typed = opened(next)
  rewrite(@typed.on(@today))
  @years_written = years_due(next)
  trades.show(:first)
  pick.clear()
  save()
  if not @saved.has_failed {
    shelf.remove(next)
    shelf.remove(@typed)
  }
}

fn is_own_work(notes: Notes) -> Bool {
  is_blank = notes.first.is_blank() and notes.second.is_blank()
  day = notes.day else @today
  not is_blank and not examples.all(day).any(it => it.notes.on(day) == notes.on(day))
}

fn put_aside(notes: Notes) {
  if is_own_work(notes) { shelf.put(notes) }
}

// Notes that had no day have one from now on.
task save_the_day {
  if not @saved.is_unreadable { save() }
}

task save_edits {
  restart on @written

  save_any_edit()
  @years_written.retain(((which, date)) => @written.text(which).contains(date))
}

fn save_any_edit() {
  if @written == @typed.on(@today) { return }

  @typed = @written
  save()
}

// The tab whose notes this overwrites may have been closed, so they're put aside from here.
fn save() {
  if not @typed.is_same_as(@saved.value) {
    if not @is_saved { put_aside(@saved.value) }
    @saved.set(@typed)
  }

  @is_saved = true
}

// Once another tab has saved its notes, these would go with this tab.
fn give_way() {
  was_saved = @is_saved
  @is_saved = @typed.is_same_as(@saved.value)
  if was_saved and not @is_saved { put_aside(@typed) }
}

// This view is here because only a var's own file can tie a field to it. Python's colors suit
// the shorthand, which also has numbers and notes that follow a #.
pub view NotesField(which: Trade, marks: [Mark]) {
  if which == :first {
    <CodeField
      key={@rewrites[0]}
      id="first"
      language="python"
      aria-label="Shorthand"
      marks={marks}
      value={edit @written.first}
    />
  } else {
    <CodeField
      key={@rewrites[1]}
      id="second"
      language="python"
      aria-label="Shorthand for trade B"
      marks={marks}
      value={edit @written.second}
    />
  }
}
