# Reviews

## 9 Jan 2027, of aa73bbc

All of this was tried on the built page, in Chromium.

- **Figures.** 900 random trades of up to seven legs, some with the largest numbers, matched a new model in exact fractions. That covered the four figures, the table of moves, and the summary's range and last line.
- **Shorthand.** About 80 lines by hand, with cases 1 to 5 and 7 of the ticket, and 1,500 random ones. None caused a panic. 100 legs, 100 dates and 2,000 pasted lines of prose each took under a second.
- **Saved notes.** Two tabs, a frozen tab, coming back by the Back button, odd and damaged links, Delete and then Undo, and copying across midnight on an expiry day. Nothing was lost. A clipboard that refuses gets the right message.
- **Layout.** Large amounts at 13 widths from 320 to 1,920 pixels. No amount left its sign, and the page never scrolled sideways.

### Bugs

**1. After a link or an example replaces the notes, Ctrl+Z adds legs from the old trade to the new one.**

1. Have these notes, with the cursor at their end:

       buy 10 100c @ 4
       sell 20 110c @ 1

2. Delete the second line, by Shift+Home and Backspace.
3. In the same tab, follow a link to `buy 5 90p @ 2`. That's a long put, with a max loss of $1,000.
4. Click in the pad, and press Ctrl+Z.

The pad should either stay as it is or go back to notes that it once had, since undo mustn't make up a trade. It becomes `buy 5 90p @ 2sell 20 110c @ 1`. That's read with no warning as a "Custom combination" with an unlimited loss, and it's saved. Redo takes it back, and the old notes are still under Earlier notes.

An example does the same, even on a first visit. Delete the last line of the first screen, pick Examples > Straddle, click in the pad and press Ctrl+Z. The straddle's line becomes `buy 2 Sep 250 straddle @ 18.40sell 20 110c @ 1.35`, and its max loss goes from $3,680 to Unlimited. With the guide's "Add put" as step 3, the last line becomes `buy 100psell 20 110c @ 1`, which is refused. After some other edits, Ctrl+Z does nothing.

**2. A large figure on a card can be split between two of its digits.** This one is minor.

In a window 1,100 pixels wide, `sell 2500 NDX Jun28 19500/21500 strangle @ 1117.8525 ref 20512.37` has a max profit of $279,463,125. It's shown as `$279,463,1` with `25` on the next line. The max loss of the ticket's `sell 250 SPX Jun28 5800p @ 117.85` is `$142,053,7` and then `50` on a phone 320 pixels wide, and is split in a desktop window of 360 too. An amount should stay whole, since its first line reads as a far smaller one.

### For the owner to decide

These follow README.md, or need input that the page never writes, but could hurt someone.

- **`BEAR` and `BULL` are taken for tickers, which gives the opposite trade.** `buy 10 bear call spread 100/110 @ 3` uses the page's own name for a trade, and is refused with "A ticker goes in capitals, as in BEAR". Do that, and it copies as "Bull call spread on BEAR". `BUY 10 BULL PUT SPREAD 90/100 @ 3` is a "Bear put spread on BULL". `BUY 10 RATIO CALL SPREAD 100/110 @ 1` is one for one, with a limited loss. Should these words need a `$` to be tickers?
- **A summary doesn't give the contract size.** At 1 share a contract, `sell 10 100c @ 2` copies as "Sell 10 calls struck at 100" for $20. At 100 shares, the same line is for $2,000. The client can't tell which is meant.
- **A summary leaves out the card's cautions, except for missing premiums.** `buy 10 100/110 cs @ 2.40/2.60`, typed as a bid and an offer, tells the client "max loss None". Only the card says to check the premiums.
- **A summary can have the other trade's date.** With `+100 shares @ 98` as A and `-1 Jun28 105p @ 9` as B, Show A copies "Buy 100 shares at 98, 16 Jun 2028". The client never sees B.
- **A calendar's summary tells the client of an unlimited loss.** `buy 10 Mar/Jun 100 cal @ 3/5 ref 100` does for March, "taken alone". It lacks the page's sentence on why the dates aren't added up, and never gives the $2,000 that the whole trade costs.
- **A quantity can be read as a strike.** `sell 10 calls` is refused, but `sell 10 straddle @ 5 ref 100` sells one straddle struck at 10, with no caution.
- **A link that's made by hand can hide a leg.** If its notes are `buy 1 100c # n`, a lone carriage return and `sell 2 110c`, the pad shows both lines, but only the first is among the legs.

## 9 Jan 2027, of aa0487b

This second review looked where the one above didn't, on the built page in Chromium. The code is the same, so that review's bugs and questions are still open.

- **Comparisons and slopes.** 300 random pairs of trades, many of them rewritten by put-call parity, matched a new exact model. That covered the verdict, the gap, the profits where they part and whose loss is unlimited. So did a clicked slope's legs and the pointer's reading in each pair. For 100 of them, the edited page showed just what a fresh one did.
- **The page's own build.** The 169 tests that `stet test --js` can run pass as JavaScript.
- **Shorthand.** About 100 more lines by hand, with stray dates, commas, odd years, tickers that are also words, and ratios written downward. None caused a panic.
- **Using it.** Taps on narrow slopes, a phone keyboard's composing, 25 random sessions of typing and undo in both pads, zooming to both limits, and scrolling through 101 slopes on a phone. No amount in a table or at the pointer was cut off, from 320 to 1,920 pixels.
- **Links, storage and days.** Links with `%`, quotes, emoji and 200,000 characters, a site in a subfolder, storage that's blocked or full, several links at once, and each side of midnight in three far time zones.

### Bugs

**1. When several links are opened at once, some of their trades aren't kept under Earlier notes.** This one is minor, since each trade is still in its tab and its link.

1. Type `buy 77 100c @ 4`, and leave that tab open.
2. Open links to `buy 1 90p @ 2`, `buy 2 90p @ 2` and `buy 3 90p @ 2` in new tabs at the same moment, as "Open all" does for a folder of bookmarks.
3. Once they've loaded, close all the tabs, and open the page again.

One trade should be in the pad and the other three under Earlier notes, since README.md says that notes stay there when another tab replaces them. In 2 tries of 10, a link's trade was in neither place, such as `buy 3 90p @ 2`, and nothing said so. With six links it happened in 11 tries of 20, and with two in none of 20. The typed notes were kept in all 60 tries.

### For the owner to decide

README.md allows these, but they could hurt someone. The first matters most.

- **A date after an order's comma is dropped if no order follows, which can hide an unlimited loss.**

      buy 10 Jun 100c @ 4
      sell 10 110c @ 1, Sep

  That's one June curve, a "Bull call spread" with a max loss of $3,000 and no caution. With `Sep` before the strike, it's a short call diagonal, whose September leg has an unlimited loss. The comma is an easy slip, since `@ 1 Sep` is refused and a summary puts each date after a comma. Should a date that no leg takes be refused, or get a caution?
- **A line between a sale and the order that's joined to it can turn that order into a purchase.** The three lines `sell 10 100c @ 4 and`, `Jun` and `10 110c @ 1` buy the 110 calls. With `AAPL` or nothing in place of `Jun`, or as `and Jun, 10 110c @ 1` on one line, the page asks for a side. Is that last line a "fresh" one?
- **`SOLD` on a line of its own is a ticker.** Above `10 100c @ 4`, it gives "Long call on SOLD", with a max loss of $4,000. On one line, they're refused. This is like `BEAR` above.
- **Copy link gives away the notes after a `#`.** The ticket's `# could do 4.3%` is left out of the summary, but a client who's sent the link sees it. The button is beside Copy summary, and says only that it copied "a link to this trade".
- **Two calendars with the same legs and the same total cost are "at a different cost".** `buy 10 Mar/Jun 100 cal @ 3/5` and the same at `4/6` each cost $2,000. The lines under that heading are right for each date.
- **Shares with a missing date get a verdict, where options don't.** `buy 100 Jun shares @ 98` and `buy 100 shares @ 98` have "Different payoffs", although the line under that asks for a date "to compare them".
- **Full storage loses the notes that an example replaces.** README.md names this gap. The page says "Your changes couldn't be saved on this device", but the example is saved over the notes, and after a reload they're gone.
- **In a high-contrast theme, a slope's legs aren't highlighted** in the pad or the list of legs. The note under the graph still names them.
