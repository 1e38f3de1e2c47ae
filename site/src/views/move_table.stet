// What if the price moves? A row for each move from the spot, and then any unlimited loss.
import fields
import extra/data_table
import ../desk/pads
import ../desk/trades
import ../notes { Trade }
import ../payoff/curve { Curve }
import ../payoff/moves { Move }
import ../payoff/spot { Spot }
import ../words/figures
import ../words/verdict

data Row { move: Text, price: Text, profit: Text, rival: Text? }
Row is fields.Fields

fn row_for(move: Move) -> Row {
  Row {
    move: "{figures.sign(move.percent)}{move.percent.abs()}%",
    price: figures.decimal(move.price),
    profit: figures.signed_dollars(move.profit),
    rival: move.rival_profit.map(it => figures.signed_dollars(it)),
  }
}

fn numbers(field: Str, label: Str) -> data_table.Column {
  data_table.column(field, label, sortable: false, numeric: true)
}

fn columns(shown: Trade?, has_rival: Bool) -> List<data_table.Column> {
  var all: List<data_table.Column> = [
    data_table.column("move", "Move from spot", sortable: false),
    numbers("price", "Price"),
  ]
  which = shown else return all + [numbers("profit", "Profit at expiry")]
  all.push(numbers("profit", "{which.letter}'s profit"))
  if has_rival {
    all.push(numbers("rival", "{which.other().letter}'s profit"))
  }

  all
}

pub view MoveTable(curve: Curve, rival: Curve?, spot: Spot) {
  live shown: Trade? = if pads.notes.is_comparing { trades.shown } else { none }
  live rows = moves.from_spot(spot, curve, rival).map(row_for)
  live table = data_table.table(@rows, row => row.move, columns(@shown, rival is not none))

  <data_table.Table
    table={@table}
    label="Profit at expiry after a move"
    class="move-table"
    cards={false}
  >
    view body() {
      <data_table.Rows table={@table}>
        view row(index, row) {
          <data_table.TableRow table={@table} index={index} row={row}/>
        }
      </data_table.Rows>
      if verdict.beyond_the_moves(curve, rival, @shown) is some(warning) {
        <tr class="unlimited"><td colspan={@table.visible_columns.size}>{warning}</td></tr>
      }
    }
  </data_table.Table>
}
