// Where the shorthand is typed, with what's wrong with it underneath.
import extra/code_view { Mark }
import ../desk
import ../shorthand/order { ContractSize }
import ../shorthand/problem { Place }

// A pasted page of prose would otherwise have a problem listed for every line.
const max_problems_listed = 3

pub view Pad() {
  live problems = desk.read.problems
  live picked = desk.read.orders.filter(order => order.legs.any(leg => desk.drivers.has(leg)))
  live marked = @problems.map(it => it.place) + @picked.map(it => it.place)

  <section class="pad panel" class.has-problems={not @problems.is_empty()}>
    <header>
      <h2 class="caption">"Shorthand"</h2>
      <select aria-label="Contract size" value={desk.notes.size} on.change={desk.set_size(value)}>
        for size in ContractSize.all {
          <option value={size.name}>"{size.shares.with_noun("share", "shares")} a contract"</option>
        }
      </select>
    </header>
    <desk.NotesField marks={@marked.map(mark)}/>
    <ul class="problems" aria-live="polite">
      for i, problem in @problems if i < max_problems_listed key i {
        <li><b>"Line {problem.place.line}:"</b> " {problem.message}"</li>
      }
    </ul>
  </section>
}

fn mark(place: Place) -> Mark {
  Mark { line: place.line, start: place.start, end: place.end }
}
