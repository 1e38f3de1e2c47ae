import ./problem { Problem }
import ./samples { today }

fn read(text: Str) -> List<Clause> { clauses(tokens.scan(text, 1, today)) }

test "the quantity is told from the strike" {
  text = each(
    "+5 Mar 100c",
    "buy 5x 100 call Mar",
    "b 5 lots call 100",
    "5 Mar calls 100",
    "5 1x2 100 cs",
  )
  expect read(text).map(it => (it.quantity, it.strikes)) == [(50_000, [Quote { price: 1_000_000 }])]
}

test "a number by itself is a strike" {
  text = each("100c", "sell 100c Mar", "Mar 100 call @ 4")
  expect read(text).map(it => (it.quantity, it.strikes)) == [(none, [Quote { price: 1_000_000 }])]
}

test "a side or a separator starts another clause" {
  found = read("Mar +1 100c @ 4 -1 110c;; 90p")
  expect found.map(it => (it.place.start, it.place.end)) == [(0, 3), (4, 15), (16, 23), (26, 29)]
  expect found.map(it => it.is_heading()) == [true, false, false, false]
}

test "a clause that could be misread is refused" {
  text = each(
    "buy Mar 27 100c",
    "1 100c 4.20",
    "buy 100c 4.20",
    "100c @ -1",
    "100c @",
    "100/ cs",
    "Mar/ 100c",
    "Mar 100c Jun",
    "100c @ 4 110c",
    "100c @ 4 @ 5",
    "/",
  )
  expect read(text) fails Problem { .. }
}
