// An order with no side is bought, but "sell 100c and 110c" doesn't mean that. So an order that's
// joined to a sale has to say its side, even if a line breaks between them.
import ./clause { Clause }
import ./problem { refuse }
import ./tokens { Token }

// `is_open` is true after a line that ends in a separator, such as a comma or "and".
pub type Joining { is_after_sale: Bool = false, is_open: Bool = false }

pub fn Joining.new() -> Joining { Joining {} }

// A line starts afresh, unless a separator comes just before it or at its start.
pub fn Joining.start_line(edit self, line: [Token]) {
  if is_blank_or_ticker_or_spot(line) { return }

  if not @is_open and line[0].piece is not :separator { @is_after_sale = false }
  @is_open = line[line.size - 1].piece is :separator
}

// A line such as "AAPL ref 200" is about the whole trade, so it doesn't part two orders.
fn is_blank_or_ticker_or_spot(line: [Token]) -> Bool {
  line.all(it => it.piece is :ticker(_) | :spot | :number(_))
}

pub fn Joining.add_order(edit self, order: Clause) {
  if @is_after_sale and order.side is none {
    refuse(order.place, "Say buy or sell for this order too.")
  }

  @is_after_sale = order.side is some(:sell)
}
