// The buttons beside the page's name.
import icons { Icon }
import widgets/menus
import ../desk
import ../examples

pub view Toolbar() {
  <div class="toolbar">
    <ExampleMenu/>
  </div>
}

view ExampleMenu() {
  <menus.Menu>
    view label() { <Icon name={icons.sparkles}/>"Examples" }
    for example in examples.all {
      <menus.MenuItem
        aria-label={example.title}
        on.click={desk.open(example.notes, "The example replaced your notes.")}
      >
        <span class="example">{example.title}<small>{example.point}</small></span>
      </menus.MenuItem>
    }
  </menus.Menu>
}
