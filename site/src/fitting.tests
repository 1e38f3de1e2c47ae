// In a window 1,366 pixels wide, either pad shows the whole of a line of 60 characters.
import test_tabs { css }
import ./steps { figures, open_both }

with test_tabs

test "an index iron condor can be seen from its side to its premium" {
  (pad, letter) = each(("Shorthand", "A"), ("Shorthand for trade B", "B"))
  tab = open_both("", "")
  tab.resize(1366, 800)
  tab.type(pad, "sell 25 Jun28 5800/5850/6150/6200 iron condor @ 17.85")
  expect not tab.overflows_horizontally(css(".code-field"))
  tab.click("Show {letter}")
  expect figures(tab)[2] == "$80,375"
}
