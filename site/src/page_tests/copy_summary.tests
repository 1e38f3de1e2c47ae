// The button that copies a summary.
import test_tabs { BrowserTab, css, open_tab, wait }
import ./steps { open_both, open_large, open_with }

with test_tabs

const strangle = "buy 10 AAPL Jun28 95/105% strangle @ 4.5% ref 200 # could do 4.3%"

const strangle_summary = """
  Long strangle on AAPL, spot 200
  Buy 10 AAPL puts struck at 190 (95% of spot), 16 Jun 2028
  Buy 10 AAPL calls struck at 210 (105% of spot), 16 Jun 2028
  Net premium: $9,000, you pay
  Break-even: 181 and 219
  At expiry, from 160 to 240: best +$21,000, worst −$9,000
  """

fn copied_summary(tab: BrowserTab) -> Text {
  tab.set_clipboard("")
  tab.click("Copy summary")
  tab.copied() else panic("the clipboard has been set")
}

test "the button copies the summary, and says that it did" {
  tab = open_with(strangle)
  expect copied_summary(tab) == strangle_summary
  expect tab.is_visible("A summary of this trade has been copied.")

  tab.type("Contract size", "10 shares a contract")
  expect copied_summary(tab)
    == strangle_summary
      .replace("$9,000", "$900")
      .replace("$21,000", "$2,100")
      .replace("Net premium", "Contract size: 10 shares\nNet premium")
}

test "in a comparison, only the trade that's shown is copied, and only it has to be readable" {
  spread = "buy 10 Jun28 100/110 cs @ 2.50"
  tab = open_both(strangle, spread)
  expect copied_summary(tab) == strangle_summary
  tab.click("Show B")
  expect copied_summary(tab) == """
    Bull call spread
    Buy 10 calls struck at 100, 16 Jun 2028
    Sell 10 calls struck at 110, 16 Jun 2028
    Net premium: $2,500, you pay
    Break-even: 102.50
    At expiry: max profit $7,500, max loss $2,500
    """

  tab.type("Shorthand for trade B", "{spread}\nsell 10 calls")
  expect tab.is_disabled("Copy summary")
  tab.click("Show A")
  expect copied_summary(tab) == strangle_summary
}

test "percents stay with their legs in a ratio that's written downward" {
  tab = open_with("buy 3 Jun28 110/100% 1x2 cs @ 1/4.5% ref 50")
  expect copied_summary(tab) == """
    Call ratio spread, spot 50
    Sell 6 calls struck at 55 (110% of spot), 16 Jun 2028
    Buy 3 calls struck at 50 (100% of spot), 16 Jun 2028
    Net premium: $375, you pay
    Break-even: 51.25 and 58.75
    At expiry, from 40 to 60: best +$1,125, worst −$375
    Outside that range the loss is unlimited as the price rises
    """
  expect tab.texts(css(".legs .premium")) == [
    "Receive $0.50 a share (1% of spot), $300 in all.",
    "Pay $2.25 a share (4.5% of spot), $675 in all.",
  ]
}

test "the button is disabled while there are no legs" {
  tab = open_tab("/")
  expect not tab.is_disabled("Copy summary")
  tab.type("Shorthand", each("", "AAPL ref 200"))
  expect tab.is_disabled("Copy summary")
}

fn saved(tab: BrowserTab) -> List<(Text, Text?)> {
  tab.stored_keys(:local).map(key => (key, tab.stored(:local, key)))
}

test "copying changes neither the notes nor what's saved, even once another tab has saved its own" {
  tab = open_both(strangle, "half writ")
  if each(false, true) { open_with("90p @ 2").close() }

  before = saved(tab)
  expect not before.is_empty() and copied_summary(tab) == strangle_summary
  wait(30s)
  expect saved(tab) == before and tab.address() == "/"
  expect tab.value("Shorthand") == strangle and tab.value("Shorthand for trade B") == "half writ"
}

test "a summary that's copied once a date has passed keeps that date, and saves nothing" {
  tab = open_with("1Mar 100c @ 1")
  before = saved(tab)
  wait(16h)
  expect copied_summary(tab).contains("struck at 100, 1 Mar 2027") and saved(tab) == before
}

test "the button fits a phone, beside all the others" {
  tab = open_with(strangle)
  open_with("90p @ 2").close()
  tab.resize(each(320, 390), 800)
  expect tab.is_visible("Earlier notes") and not tab.overflows_horizontally(css("html"))
  expect tab.bounding_box("Copy summary").height == tab.bounding_box("Copy link").height
  expect copied_summary(tab) == strangle_summary
}

test "the most dates that a trade can have are all copied, with the largest numbers" {
  set_time_limit(120s)
  orders = List.filled_by(100, i => "-1,000,000 Mar{2030 + i} atm p @ 0.0001%")
  tab = open_large("{orders.join("\n")}\nSPX ref 1,000,000")
  lines = copied_summary(tab).lines().map(it => Text(it))
  expect lines[0] == "Trade with 100 expiries on SPX, spot 1,000,000" and lines.size == 702
  expect lines[101] == "Contract size: 1,000 shares"
  expect lines[700..] == [
    "At expiry, from 800,000 to 1,200,000: best +$1,000,000,000, worst −$199,999,000,000,000",
    "Outside that range it can lose up to $999,999,000,000,000",
  ]
}
