// A link carries its notes after the #, which a browser never sends to a server.
import browser
import json
import router
import widgets/toasts
import ./desk
import ./desk/pads
import ./notes { Notes }

pub action copy_link() {
  skip if running

  fragment: Href = "#{json.encode(pads.notes.on_show())}"
  link = "{window.location.origin}{window.location.pathname}{fragment}"
  if await Clipboard.write(link) {
    toasts.show("A link to this trade has been copied.", kind: :success)
  } else {
    toasts.show("This browser wouldn't copy the link.", kind: :error)
  }
}

task open_link {
  restart on router.fragment()

  if router.fragment().is_empty() { return }
  if json.try_decode<Notes>(router.fragment()) is some(notes) {
    desk.open(notes, "The link's trade replaced your notes.")
  } else {
    toasts.show("That link is damaged, so your own notes are shown.", kind: :warning)
  }

  // If it stayed in the address, a reload would undo any edits.
  router.replace("./")
}
