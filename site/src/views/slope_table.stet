// The curve as numbers: a row for each stretch, with the profit at both of its corners.
import fields
import extra/data_table
import ../desk/pick
import ../payoff/curve { Curve, Stretch }
import ../words/figures
import ../words/slopes

data Row { index: Int, prices: Text, start: Text, end: Text, slope: Text }
Row is fields.Fields

const columns = [
  data_table.column("prices", "Price at expiry", sortable: false),
  data_table.column("start", "Starts at", sortable: false, numeric: true),
  data_table.column("end", "Ends at", sortable: false, numeric: true),
  data_table.column("slope", "Slope", sortable: false, numeric: true),
]

fn row_for(index: Int, stretch: Stretch) -> Row {
  Row {
    index,
    prices: slopes.prices(stretch),
    start: figures.signed_dollars(stretch.starting_profit()),
    end: slopes.ending(stretch),
    slope: slopes.rate(stretch.slope),
  }
}

pub view SlopeTable(curve: Curve) {
  live rows = List.filled_by(curve.stretches.size, i => row_for(i, curve.stretches[i]))
  live table = data_table.table(@rows, row => "{row.index}", columns, is_paged: false)

  <data_table.Table table={@table} label="Slopes" class="slope-table" cards={false}>
    view cell(row, field) {
      if field == "prices" and curve.stretches.get(row.index) is some(stretch) {
        <button
          class="link row-link"
          aria-pressed={pick.stretch_of(curve) == some(stretch)}
          on.click={pick.toggle(curve, stretch)}
        >
          {row.prices}
        </button>
      } else {
        <Amount text={@table.cell_text(row, field)}/>
      }
    }
  </data_table.Table>
}

// A browser may break a line between − and $, and then a loss looks like a profit. Any words after
// the amount can still wrap.
view Amount(text: Str) {
  (amount, words) = text.cut(' ')

  <span class="amount">{amount}</span>
  if words is some(rest) { " {rest}" }
}
