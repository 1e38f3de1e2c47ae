// Where the shorthand is typed, with what's wrong with it underneath.
import icons { Icon }
import extra/code_view { Mark }
import ../desk
import ../desk/pads
import ../desk/pick
import ../desk/trades
import ../notes { Trade }
import ../shorthand/order { ContractSize }
import ../shorthand/problem { Place }
import ../words/cautions

// A pasted page of prose would otherwise have a problem listed for every line.
const max_problems_listed = 3

pub view Pad(which: Trade) {
  live problems = trades.reading_of(which).problems
  live picked = trades.read.orders.filter(order => {
    which == trades.shown and order.legs.any(it => pick.drivers.has(it.leg))
  })

  live given_years = pads.years_written.filter(it => it.0 == which).map(it => it.1)
  live marked = @problems.map(it => it.place) + @picked.map(it => it.place)

  <section
    class="pad panel"
    class.has-problems={not @problems.is_empty()}
    class.short={pads.notes.is_comparing}
  >
    <header>
      <h2 class="caption">
        if pads.notes.is_comparing { "Trade {which.letter}" } else { "Shorthand" }
      </h2>
      if which == :first { <SizePicker/> } else { <CloseButton/> }
    </header>
    <pads.NotesField which={which} marks={@marked.map(mark)}/>
    <div aria-live="polite">
      if cautions.about_years(@given_years) is some(notice) {
        <p class="years-written">{notice}</p>
      }
    </div>
    <ul class="problems" aria-live="polite">
      for i, problem in @problems if i < max_problems_listed key i {
        <li><b>"Line {problem.place.line}:"</b> " {problem.message}"</li>
      }
    </ul>
  </section>
}

view SizePicker() {
  <select aria-label="Contract size" value={pads.notes.size} on.change={pads.set_size(value)}>
    for size in ContractSize.all {
      <option value={size.name}>"{size.shares.with_noun("share", "shares")} a contract"</option>
    }
  </select>
}

view CloseButton() {
  fn close() {
    desk.set_comparing(false)
    Window.focus("compare")
  }

  <button class="ghost icon" aria-label="Stop comparing" on.click={close()}>
    <Icon name={icons.x}/>
  </button>
}

fn mark(place: Place) -> Mark {
  Mark { line: place.line, start: place.start, end: place.end }
}
