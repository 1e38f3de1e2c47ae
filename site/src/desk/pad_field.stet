// A pad's field, which is replaced whenever the page changes its text. The browser would apply its
// old undo steps to the new text, and make up a trade, but a new field has none.
import browser
import time { Date }
import extra/code_view { CodeField, Mark }
import ./clock
import ../notes { Trade }
import ../shorthand/years

// How many times each pad's field has been replaced.
var renewals = [0, 0]

// Python's colors suit the shorthand, which also has numbers and notes that follow a #.
pub view PadField(which: Trade, edit text: Text, marks: [Mark]) {
  <CodeField
    key={@renewals[Int(which)]}
    id={which.name}
    language="python"
    aria-label={if which == :first { "Shorthand" } else { "Shorthand for trade B" }}
    marks={marks}
    value={edit @text}
  />
}

// If the change only writes in years, `last_day` is the day that the old text counted from.
pub fn renew(which: Trade, last_day: Date?) {
  @renewals[Int(which)] += 1
  keep_place(which, last_day)
}

// Gives a pad's new field the old one's focus and scrolling, and its selection if years are all
// that's new. That's done in time for a key that's being pressed to land there.
action keep_place(which: Trade, last_day: Date?) {
  overlap if running

  (old_field, old_scroller) = field_of(which) else return
  has_focus = document.active_element?.id == which.name
  (left, top) = (old_scroller.scroll_left, old_scroller.scroll_top)
  await next_draw()

  (field, scroller) = field_of(which) else return
  if last_day is some(day) {
    field.set_selection_range(
      offset_with_years(old_field.value, old_field.selection_start, day),
      offset_with_years(old_field.value, old_field.selection_end, day),
    )
  }

  if has_focus { field.focus(prevent_scroll: true) }
  scroller.scroll_to(left, top)
}

// A pad's field, and the element around it that scrolls.
fn field_of(which: Trade) -> (HTMLTextAreaElement, Element)? {
  field = try document.get_element_by_id(which.name)?.as<HTMLTextAreaElement>()
  (field, try field.closest(".code-field"))
}

fn offset_with_years(text: Str, offset: Int, last_day: Date) -> Int {
  years.write_in(String.slice(text, 0, offset), last_day, clock.today).text.utf16_size()
}
