// The buttons beside the page's name.
import icons { Icon }
import widgets/menus
import widgets/toasts
import ./earlier { EarlierNotes }
import ./guide { Guide }
import ../desk
import ../desk/clock
import ../desk/pads
import ../desk/shelf
import ../desk/trades
import ../examples
import ../links
import ../shorthand/order { ContractSize }
import ../shorthand/reading { Reading }
import ../words/summary

pub view Toolbar() {
  var is_guide_open = false
  var is_earlier_open = false

  <div class="toolbar">
    <button on.click={@is_guide_open = true}>
      <Icon name={icons.book_open}/>"How to write it"
    </button>
    <ExampleMenu/>
    if @is_earlier_open or not shelf.all.is_empty() {
      <button on.click={@is_earlier_open = true}>
        <Icon name={icons.history}/>"Earlier notes"
      </button>
    }
    <button on.click={links.copy_link()}><Icon name={icons.link}/>"Copy link"</button>
    <button
      disabled={not summary.is_ready(trades.read)}
      on.click={copy_summary(trades.read, pads.notes.size)}
    >
      <Icon name={icons.clipboard_copy}/>"Copy summary"
    </button>
  </div>
  if @is_guide_open { <Guide on.close={@is_guide_open = false}/> }
  if @is_earlier_open { <EarlierNotes on.close={@is_earlier_open = false}/> }
}

action copy_summary(read: Reading, size: ContractSize) {
  skip if running

  claim never uses Storage

  text = summary.of_trade(read, size) else return
  if await Clipboard.write(text) {
    toasts.show("A summary of this trade has been copied.", kind: :success)
  } else {
    toasts.show("This browser wouldn't copy the summary.", kind: :error)
  }
}

view ExampleMenu() {
  <menus.Menu>
    view label() { <Icon name={icons.sparkles}/>"Examples" }
    for example in examples.all(clock.today) {
      <menus.MenuItem
        aria-label={example.title}
        on.click={desk.open(example.notes, "The example replaced your notes.")}
      >
        <span class="example">{example.title}<small>{example.point}</small></span>
      </menus.MenuItem>
    }
  </menus.Menu>
}
