// The notes that have been replaced, to open again or delete.
import icons { Icon }
import widgets/dialog
import widgets/toasts
import ../desk
import ../desk/clock
import ../desk/shelf
import ../notes { Notes }

action delete(notes: Notes) {
  overlap if running

  shelf.remove(notes)
  if await toasts.show_with_button("Those notes were deleted.", "Undo") { shelf.put(notes) }
}

pub view EarlierNotes(on.close) {
  fn open(notes: Notes) {
    desk.replace_notes(notes)
    on.close()
    Window.focus("first")
  }

  <dialog.Sheet side={:right} class="earlier" aria-label="Earlier notes" on.close={on.close()}>
    <header>
      <h2>"Earlier notes"</h2>
      <button class="ghost icon" aria-label="Close" on.click={on.close()}>
        <Icon name={icons.x}/>
      </button>
    </header>
    <p class="muted">
      "When an example, a link or another tab replaces your notes, they're kept here."
    </p>
    <ul tabindex="-1">
      for notes in shelf.all key notes {
        <li class="panel">
          current = notes.on(clock.today)
          for i, text in [current.first, current.second] if not text.is_blank() key i {
            <pre>{text}</pre>
          }
          <div class="row">
            <button class="small" on.click={open(notes)}>"Open"</button>
            <button class="small ghost" on.click={delete(notes)}>"Delete"</button>
          </div>
        </li>
      }
    </ul>
  </dialog.Sheet>
}
