// The buttons beside the page's name.
import icons { Icon }
import widgets/menus
import ./guide { Guide }
import ../desk
import ../examples
import ../links

pub view Toolbar() {
  var is_guide_open = false

  <div class="toolbar">
    <button on.click={@is_guide_open = true}>
      <Icon name={icons.book_open}/>"How to write it"
    </button>
    <ExampleMenu/>
    <button on.click={links.copy_link()}><Icon name={icons.link}/>"Copy link"</button>
  </div>
  if @is_guide_open { <Guide on.close={@is_guide_open = false}/> }
}

view ExampleMenu() {
  <menus.Menu>
    view label() { <Icon name={icons.sparkles}/>"Examples" }
    for example in examples.all(desk.today) {
      <menus.MenuItem
        aria-label={example.title}
        on.click={desk.open(example.notes, "The example replaced your notes.")}
      >
        <span class="example">{example.title}<small>{example.point}</small></span>
      </menus.MenuItem>
    }
  </menus.Menu>
}
