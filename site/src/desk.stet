// What's on the desk: the notes, and all that follows from them.
import locale
import time
import extra/code_view { CodeField, Mark }
import ./payoff/trade
import ./plot/range
import ./shorthand/order { ContractSize }
import ./shorthand/reading

const first_notes = """
  # Cheap upside, with a catch
  buy 10 Mar 100c @ 4.20
  sell 20 110c @ 1.35
  """

pub data Notes { text: Text = first_notes, size: ContractSize = :hundred }

pub var notes = Notes {}
var today = locale.local_date(Clock.now()) else time.date(Clock.now())

pub live read = reading.read(@notes.text, @today, @notes.size)
pub live curves = trade.curves(@read.legs())

// Every expiry's graph shows the same prices, so that they line up.
pub live fit = range.fit(@curves)

pub fn set_size(size: ContractSize) { @notes.size = size }

// This view is here because only a var's own file can tie a field to it.
pub view NotesField(marks: [Mark]) {
  <CodeField
    aria-label="Shorthand"
    placeholder="buy 10 Mar 100c @ 4.20"
    marks={marks}
    value={edit @notes.text}
  />
}
