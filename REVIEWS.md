# Reviews

## 9 Jan 2027, of aa73bbc

All of this was tried on the built page, in Chromium.

- **Figures.** 900 random trades of up to seven legs, some with the largest numbers, matched a new model in exact fractions. That covered the four figures, the table of moves, and the summary's range and last line.
- **Shorthand.** About 80 lines by hand, with cases 1 to 5 and 7 of the ticket, and 1,500 random ones. None caused a panic. 100 legs, 100 dates and 2,000 pasted lines of prose each took under a second.
- **Saved notes.** Two tabs, a frozen tab, coming back by the Back button, odd and damaged links, Delete and then Undo, and copying across midnight on an expiry day. Nothing was lost. A clipboard that refuses gets the right message.
- **Layout.** Large amounts at 13 widths from 320 to 1,920 pixels. No amount left its sign, and the page never scrolled sideways.

### Bugs

**1. After a link or an example replaces the notes, Ctrl+Z adds legs from the old trade to the new one.**

1. Have these notes, with the cursor at their end:

       buy 10 100c @ 4
       sell 20 110c @ 1

2. Delete the second line, by Shift+Home and Backspace.
3. In the same tab, follow a link to `buy 5 90p @ 2`. That's a long put, with a max loss of $1,000.
4. Click in the pad, and press Ctrl+Z.

The pad should either stay as it is or go back to notes that it once had, since undo mustn't make up a trade. It becomes `buy 5 90p @ 2sell 20 110c @ 1`. That's read with no warning as a "Custom combination" with an unlimited loss, and it's saved. Redo takes it back, and the old notes are still under Earlier notes.

An example does the same, even on a first visit. Delete the last line of the first screen, pick Examples > Straddle, click in the pad and press Ctrl+Z. The straddle's line becomes `buy 2 Sep 250 straddle @ 18.40sell 20 110c @ 1.35`, and its max loss goes from $3,680 to Unlimited. With the guide's "Add put" as step 3, the last line becomes `buy 100psell 20 110c @ 1`, which is refused. After some other edits, Ctrl+Z does nothing.

**2. A large figure on a card can be split between two of its digits.** This one is minor.

In a window 1,100 pixels wide, `sell 2500 NDX Jun28 19500/21500 strangle @ 1117.8525 ref 20512.37` has a max profit of $279,463,125. It's shown as `$279,463,1` with `25` on the next line. The max loss of the ticket's `sell 250 SPX Jun28 5800p @ 117.85` is `$142,053,7` and then `50` on a phone 320 pixels wide, and is split in a desktop window of 360 too. An amount should stay whole, since its first line reads as a far smaller one.

### For the owner to decide

These follow README.md, or need input that the page never writes, but could hurt someone.

- **`BEAR` and `BULL` are taken for tickers, which gives the opposite trade.** `buy 10 bear call spread 100/110 @ 3` uses the page's own name for a trade, and is refused with "A ticker goes in capitals, as in BEAR". Do that, and it copies as "Bull call spread on BEAR". `BUY 10 BULL PUT SPREAD 90/100 @ 3` is a "Bear put spread on BULL". `BUY 10 RATIO CALL SPREAD 100/110 @ 1` is one for one, with a limited loss. Should these words need a `$` to be tickers?
- **A summary doesn't give the contract size.** At 1 share a contract, `sell 10 100c @ 2` copies as "Sell 10 calls struck at 100" for $20. At 100 shares, the same line is for $2,000. The client can't tell which is meant.
- **A summary leaves out the card's cautions, except for missing premiums.** `buy 10 100/110 cs @ 2.40/2.60`, typed as a bid and an offer, tells the client "max loss None". Only the card says to check the premiums.
- **A summary can have the other trade's date.** With `+100 shares @ 98` as A and `-1 Jun28 105p @ 9` as B, Show A copies "Buy 100 shares at 98, 16 Jun 2028". The client never sees B.
- **A calendar's summary tells the client of an unlimited loss.** `buy 10 Mar/Jun 100 cal @ 3/5 ref 100` does for March, "taken alone". It lacks the page's sentence on why the dates aren't added up, and never gives the $2,000 that the whole trade costs.
- **A quantity can be read as a strike.** `sell 10 calls` is refused, but `sell 10 straddle @ 5 ref 100` sells one straddle struck at 10, with no caution.
- **A link that's made by hand can hide a leg.** If its notes are `buy 1 100c # n`, a lone carriage return and `sell 2 110c`, the pad shows both lines, but only the first is among the legs.
