// What's on the desk: the notes, and all that follows from them.
import locale
import time
import extra/code_view { CodeField, Mark }
import ./payoff/curve { Curve, Stretch }
import ./payoff/leg { Expiry, Leg }
import ./payoff/price { Price }
import ./payoff/trade
import ./plot/range
import ./shorthand/order { ContractSize }
import ./shorthand/reading

const first_notes = """
  # Cheap upside, with a catch
  buy 10 Mar 100c @ 4.20
  sell 20 110c @ 1.35
  """

pub data Notes { text: Text = first_notes, size: ContractSize = :hundred }

pub var notes = Notes {}

// A slope is known by where it starts, so it stays picked while a premium or a quantity is edited.
var pick: (Expiry, Price)? = none
var today = locale.local_date(Clock.now()) else time.date(Clock.now())

pub live read = reading.read(@notes.text, @today, @notes.size)
pub live curves = trade.curves(@read.legs())

// Every expiry's graph shows the same prices, so that they line up.
pub live fit = range.fit(@curves)

// The legs that produce the picked slope.
pub live drivers: List<Leg> = @curves.flat_map(curve => {
  if picked_on(curve) is some(stretch) { curve.drivers(stretch) } else { [] }
})

pub fn picked_on(curve: Curve) -> Stretch? {
  if not @read.is_complete() { return none }
  curve.stretches.first_where(it => @pick == some((curve.expiry, it.from)))
}

// Picking the same slope again lets go of it.
pub fn toggle_pick(curve: Curve, stretch: Stretch) {
  @pick = if picked_on(curve) == some(stretch) { none } else { (curve.expiry, stretch.from) }
}

pub fn clear_pick() { @pick = none }

pub fn set_size(size: ContractSize) { @notes.size = size }

// This view is here because only a var's own file can tie a field to it.
pub view NotesField(marks: [Mark]) {
  <CodeField
    aria-label="Shorthand"
    placeholder="buy 10 Mar 100c @ 4.20"
    marks={marks}
    value={edit @notes.text}
  />
}
