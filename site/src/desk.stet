// The page's state is in desk/, with a file for each job. This has the steps that take several.
//
// The notes are there three times:
// - `pads.notes` are what a person sees and types into.
// - `saving.last_edit` is how they stood at this tab's last edit, before any later year went in.
// - `saving.stored` are what the browser has saved, from whichever tab edited last.
import widgets/toasts
import ./desk/clock
import ./desk/pads
import ./desk/pick
import ./desk/saving
import ./desk/trades
import ./notes { Notes }

task save_edits {
  restart on pads.notes

  saving.save_if_edited(pads.notes)
}

// A desk may leave the page open for weeks.
task follow_the_day {
  loop {
    await sleep(1m)
    catch_up()
  }
}

// Notices a new day. Any edit is saved first, since its dates count from the day that's over.
pub fn catch_up() {
  saving.save_if_edited(pads.notes)
  if clock.advance() is some(last_day) { pads.write_in_years(last_day) }
}

pub fn set_comparing(is_comparing: Bool) {
  pads.set_comparing(is_comparing)
  trades.show(:first)
}

// Puts other notes on the desk. If that covers up someone's own work, they're offered it back.
pub fn open(next: Notes, message: Str) {
  catch_up()
  if saving.is_own_work(saving.last_edit) and next.on(clock.today) != pads.notes {
    offer_back(saving.last_edit, message)
  }

  replace_notes(next)
}

action offer_back(earlier: Notes, message: Text) {
  overlap if running

  if await toasts.show_with_button(message, "Undo", duration: 20s) { replace_notes(earlier) }
}

pub fn replace_notes(next: Notes) {
  catch_up()
  saving.switch_to(next)
  pads.show_opened(next)
  trades.show(:first)
  pick.clear()
}
