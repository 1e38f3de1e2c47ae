// Checks the whole way from shorthand to words against the slow model in this folder.
import ./deals { Deals, positions, shorthand }
import ../shorthand/order { ContractSize }
import ../shorthand/samples { legs_of }
import ../words/figures

test "shorthand is read as the legs that it stands for" (deals: Deals, size: ContractSize) {
  expect legs_of(shorthand(deals), size: size).map(
    it => (it.kind.name, i128(it.units), i128(it.strike), i128(it.cost), figures.expiry(it.expiry))
  )
    == positions(deals, size.shares)
      .map(it => (it.kind.name, it.shares, it.strike, it.paid, Text(it.day.shown)))
}
