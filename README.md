# Option Payoff Notepad

On a trading desk, a few typed words can describe several options, which are rights to buy or sell shares at a set price. This page reads that shorthand. It spells out every leg, names the combination, and graphs its profit or loss at expiry, with exact break-evens and any unlimited loss stated. It runs in the browser, and has no server.

## Start it

You need Stet, and Node 22.15 or later. Run this in the project's folder, and open the address that it prints.

    stet run --watch

`stet release` writes the finished site to site/dist. Stet's pages are experimental, and this one has been tried only in Chromium.

## Write a trade

Type these two orders into the pad, in place of what's there.

    buy 10 Mar 100c @ 4.20
    sell 20 110c @ 1.35

The first buys 10 March calls struck at 100, for $4.20 a share. The second sells 20 calls struck at 110, on the same date. At 100 shares a contract, the page reads them back as a call ratio spread that costs $1,500, makes at most $8,500, breaks even at 101.50 and 118.50, and has no limit to its loss.

This one order has the same payoff, and uses every part that an order can have.

    buy 10 AAPL Mar 100/110 1x2 cs @ 1.50 db ref 104

| Part | Here | What it says |
|-|-|-|
| Side | `buy` | The order is bought with `buy` or `+`, and sold with `sell` or `-`. |
| Quantity | `10` | This counts contracts, and is one if it's left out. Stock is counted in shares, as in `+100 shares @ 98`. |
| Ticker | `AAPL` | This names the stock that the trade is on. |
| Date | `Mar` | The options expire on this day, which can also be written as `Mar28`, `5Mar`, `5Mar28` or `2028-03-05`. |
| Strikes | `100/110` | These are the prices at which the options buy or sell. |
| Ratio | `1x2` | The spread buys one option for every two that it sells. |
| Kind | `cs` | This is a call spread. A `c` is a call, which is the right to buy, and a `p` is a put, which is the right to sell. |
| Premium | `@ 1.50 db` | This is what the options cost for one share. `db` says that you pay it, and `cr` that you receive it. |
| Spot | `ref 104` | This is the stock's current price. |

An order for options needs only its strikes and its kind, as in `100c`. Orders can go on separate lines or on one, and a note goes after a `#`. On the page, **How to write it** lists every kind, and **Examples** has trades to start from.

Once a trade has been read, there's more that you can do with it.

- **Click a slope,** on the graph or in the table, to highlight the legs that produce it. Point at the graph, or press the arrow keys on it, to read off the profit.
- **Use a spot** to write prices as percents, as in `buy 10 AAPL Jun 95/105% strangle @ 4.5% ref 200`, and to see what a fall of 10% would do.
- **Check against another trade** says whether two have the same payoff, the same shape at a different cost, or where they part.
- **Copy summary** copies the trade as a few lines of plain text, to paste into a chat with a client.
- **Copy link** puts the notes in a link.

## What's proved

The arithmetic is proved, from a trade's legs to its numbers. Getting the legs from what you type, and putting the numbers on the screen or in a summary, are [only tested](#whats-only-tested).

Each row holds for any list of legs, against the textbook definition of a leg's profit in [leg.stet](site/src/payoff/leg.stet). A curve is the payoff of one date's legs, so each figure is for one date. "Every price" includes the fractions that fall between two that can be typed.

| Rule | What's proved | In site/src |
|-|-|-|
| The curve is exact. | Its straight stretches cover every price from zero up, and each equals the sum of the legs' profits. | payoff/curve.stet |
| The graph cuts no corner. | The points of its line rise in price from edge to edge, include every strike in view, and each has the true profit. | plot/range.stet |
| The net premium is right. | It's exactly what the legs' costs take off the profit, at every price. Working out those costs from the premiums that you type is only tested. | payoff/curve.stet |
| Break-evens are exact. | A price is among those found just when the profit there is zero. They're in rising order, and no two touch. | payoff/levels.stet |
| It's right about where a trade makes and loses money. | Every price in a range that's said to gain does, and likewise for a loss. Every price that doesn't break even is in one of those ranges. | payoff/zones.stet |
| The extremes are exact. | If a best or a worst outcome is given, no price goes past it, and some price reaches it. | payoff/extremes.stet |
| An unlimited loss is never missed. | A date's loss is called unlimited just when it has more calls and shares sold than bought, whatever the graph shows. That loss grows with every rise above the last strike, and any other has a limit. It gets a warning, and a comparison says whose it is. For trades on different tickers, that last part is only tested. | payoff/extremes.stet, words/readback.stet, words/verdict.stet |
| Different expiries are never merged. | A curve can't hold a leg of another date. Each date has one curve, with all of its legs, and no other date has one. | payoff/curve.stet, payoff/trade.stet |
| The earliest option, which undated shares go with, is the right one. | One is found whenever the trade has an option, and no option has an earlier date. One with no date counts as the earliest. | payoff/trade.stet |
| A slope's legs are the right ones. | They're just the legs whose own profit changes as that slope begins. Each one's part is that change, and the parts add up to the slope. | payoff/curve.stet, payoff/leg.stet |
| A comparison is right. | Each date that either trade has is compared once. "Same" means equal at every price. "At a different cost" means that one is ahead by the stated amount at every price. "Different" means that it's neither. | payoff/compare.stet |
| A missing date gets no verdict. | Unless the tickers differ, the heading is "Not compared yet" just when both trades have options and only one of them has options with no date. That's the one that's found to need a date. | words/verdict.stet |
| Two trades part where they're said to. | Their slopes differ on that stretch and agree below it, and their profits differ at the price that's shown. This is proved in steps of $0.0001, for prices below $10,000,000, which is ten times what can be typed. | payoff/compare.stet |
| Different tickers are kept apart. | The heading is "Different tickers" just when both trades have a ticker and those differ. No leg of one is then set against a leg of the other, and neither gets the other's curves to draw. Any other two trades are compared as above. | words/verdict.stet, shorthand/reading.stet |
| Percents are rounded as they should be. | A percent of the spot is the nearest $0.0001, a half upward. A move from the spot is the nearest tenth of a percent to the exact price's, a half away from zero. | payoff/spot.stet |
| The table of moves is exact. | It has the nine moves, each with its rounded price, and each profit is the true one at that price, for both curves. It ends in a warning just when either curve's loss is unlimited. Picking the other trade's curve, and saying whose loss it is, are only tested. | payoff/moves.stet, words/verdict.stet |
| A summary's range is exact. | It runs from the spot's rounded −20% price to its +20% price. Some price in it reaches the best, some price reaches the worst, and none there goes past either. | payoff/moves.stet, payoff/extremes.stet |
| A summary's range hides no loss. | The max loss is picked for the last line just when it's more than any loss in the range. An unlimited loss always is. | payoff/moves.stet |
| Only a whole trade has a summary. | There's a summary just when the trade has an order, and no line of it was refused. | words/summary.stet |
| The spot is in view. | It's among the prices that a graph starts with. | plot/range.stet |
| Free money is noticed. | A curve is found to make money at any price just when its profit is above zero at every price. | words/cautions.stet |

The compiler also checks that the action which copies a summary never uses the browser's storage.

The proofs are about calls that return, so they don't rule out a panic. Money is held in 128 bits, which is checked as the page runs, and tested with the largest trades that can be typed. The proofs also trust Stet to build the page correctly, and [one fault in that](#the-code) is known.

## What's only tested

- **Reading the shorthand is only tested.** That's each leg's side, size, strike, cost and date, including the date that undated shares get. It's also finding the ticker and the spot, telling percents from dollars, and refusing a line, such as one with a second ticker.
- **Showing the numbers is only tested.** That's naming combinations, writing figures and sentences on the page and in a summary, fitting them on a card, and placing points on the graph. It's also that each warning and caution reaches the screen, and that there are no figures and Copy summary is disabled while a line can't be read.
- **Keeping the notes is only tested.** That's saving, links, Earlier notes, writing in years, undo and redo, and that a click on Copy summary leaves the notes and what's saved alone.

Much of that is compared with a slow model, which works in exact fractions and shares no code with the page.

- **Thousands of generated trades** go from shorthand to words, and have to match it. They have up to six orders, with every structure, ratios, both kinds of premium, several dates and each contract size. That covers the legs, the four figures and their notes, the sentences, the warning, the table of slopes, the comparison, and the summary after its first line, with a spot and without. They're also shuffled, and have to keep their figures and verdicts.
- **Those trades are also quoted in percents** of a generated spot, and their legs, moves and tables have to match it. Priced in dollars, they have to keep their curves and verdicts when a spot is added to any line.
- **Twelve pairs of trades** are typed into the page in Chromium. Every card has to match the model, and so do the list of legs, each slope's highlight, the verdict, the copied summary, and the lines, dots and buttons on each graph.
- **A second, smaller model** reads a generated trade's sentences back as a person would, and checks at many prices that they're true.

Dates are tested against counting the days. Shorthand is written in many ways, each of which has to be read as it was meant or else refused. Generated notes have to keep their legs and all of their text on any other day, and four drawn sessions come back to them by a tab, a link and Earlier notes. Twelve drawn sessions in three tabs check that only typing loses notes. Twelve more check undo and redo, in each pad and after each way that the page changes one. A card's figures are measured at drawn lengths and window widths, and at the longest that the limits allow. The rest is tested by examples, including every familiar name, 100 legs and 100 dates.

## Rules that must always hold

1. Break-evens, extremes and each profit in the table of moves are exactly the curve's.
2. An unlimited loss is stated, even when it lies beyond the visible graph.
3. Legs with different expiry dates are never merged into one curve, or added up.
4. Legs on different tickers never share a curve, and are never said to have the same payoff or shape.
5. A trade has no figures and no summary, and isn't compared, while any of its lines can't be read. The missing leg could be the one that makes the loss unlimited.
6. Adding or changing a spot changes no curve, break-even or verdict of a trade whose prices are all written in dollars.
7. If a trade has options, each with its own date, reordering its lines changes no figure and no verdict. A line that could mean two things in its new place is still refused, as `-100c Jun +100 shares @ 98` is under a March option.
8. A date keeps the day that it meant when it was typed, in an open tab, in saved notes, in a link and under Earlier notes, for both trades. Writing in its year never loses any of the notes.
9. Some price in a summary's range reaches its best, some price reaches its worst, and none there goes past either.
10. Copying a summary changes neither the notes nor anything that's saved. Like any click, it lets the page notice a new day, and so write in a year that's already due.
11. Undo and redo never leave a pad with text that it didn't once hold.

## The other rules

### Orders

- **Shorthand that could mean two things is refused,** such as `sell 10 calls`, `buy 100c 4.20`, `buy $5,000 stock @ 98`, `Mar-27 100c`, `Mar27.5c` or `Mar -100c Jun +100c`. Only the first three problems in a pad are listed.
- **An order with no side buys,** unless it's joined to a sale, as in `sell 100c and 110c`. Then the page asks for its side.
- **To buy a structure** is to buy the lower call of a call spread, the higher put of a put spread, the call of a risk reversal, the put of a collar, the inner legs of an iron condor or iron butterfly, and the later leg of a calendar.
- **A premium is for the whole order, or there's one for each leg,** as in `@ 4.20/1.35`. Without `cr` or `db`, a buyer pays a net premium and a seller receives it. A calendar needs one for each leg, since a net one can't be split between dates.
- **A missing premium counts as zero,** and the page says so, on the card and under a verdict.
- **Prices start at zero, and money is in dollars.** A number has up to four decimals and is at most 1,000,000, a leg is on at most a billion shares, and a trade has at most 100 legs.

### Tickers

- **A ticker is one to five capitals that aren't a word of the shorthand,** perhaps with a class of one capital, as in `BRK.B`. After a leading `$`, as in `$MAR` or `$C`, they're always a ticker, and never get a year.
- **The words bull, bear, ratio and sold are refused,** in capitals or not, anywhere but in a note. The message names the word and says what to write. For one in capitals, it adds that a ticker of that name needs a `$`, as in `$BULL`. **Any other capitals are still taken for a ticker, even a misspelling,** such as `BAER`.
- **Capitals that touch a digit aren't a ticker,** so `buy 10K 100c` is refused, and `$JUN28` is still a date. A `$` that ends a number, as in `90$P`, isn't a leading one.
- **A ticker in lower case is refused.** Where it would make a quantity look like a strike, as in `buy 10 aapl 200c`, the message names it and asks for capitals.
- **A ticker stands alone, or in an order before the strikes.** Such an order must say its side, so `SEL 10 100c` is refused. Shares have no strike, so `+100 shares AAPL @ 98` is read too.
- **A ticker holds for the whole trade,** and shows on each leg and card. Two different tickers in a trade are refused, with both named.

### The spot and percents

- **`ref 200` or `spot 200` gives the current price,** which is above zero. It stands alone, after a lone ticker or date, or at the end of an order. It holds for the whole trade, wherever it's written, and not for the other trade. Two different spots are refused.
- **Strikes, premiums and share prices may be percents of the spot.** The strike `atm` is 100%, and shares with no price trade at the spot. Without a spot these are refused, with a message that asks for one.
- **A `%` after the last price covers those before it,** so `95/105%` means `95%/105%`. Any other mix of dollars and percents is refused, such as `95%/105`, `$95/105%` or `190/atm`.
- **A percent becomes a price rounded to four decimals, a half upward.** The figures and limits use that price, and the list of legs shows both.
- **The graph marks the spot,** which is in view until you zoom.
- **Each break-even, or each end of a range of them, is also given as a move from the spot,** under the figure. That's a percent to one decimal, with a half going away from zero. One that rounds to 0.0% has no sign.
- **Each date has a table of the price and the profit after moves of −20, −10, −5, −2, 0, +2, +5, +10 and +20%,** with no total. It has the other trade's profit too, if that trade's curve is on the card's graph. If either of those curves has an unlimited loss, the last row says whose.

### Dates

- **`Mar` is the next third Friday in March,** with no allowance for holidays. `Mar28` is in 2028, but `19 Mar 100c` is 19 contracts, and `Mar-100c` is a sale.
- **A date with no year counts from the day when it's typed,** in the writer's own time zone, even in old notes. So does each of a calendar's months, and `Dec/Mar` is refused in January. An example counts from the day when it's picked, and the first screen's from the day when it's first shown.
- **A date carries on to the options after it,** except a calendar's two. Options that come before any date have a curve of their own.
- **A date on a line with no order is for the orders below it, even if there are none.** So `Sep` alone on the last line dates nothing, and the page doesn't say so.
- **A date that stands apart from the order before it is refused, if no order follows on that line,** as in `sell 10 110c @ 1, Sep`. That goes for a comma, a semicolon and `and`, whatever the next line holds.
- **Once a date with no year would mean another day, the page writes its year into the pad,** so `Mar` becomes `Mar27` and `5Mar` becomes `5Mar27`, and it says so under that pad. That goes for a line that can't be read yet, and for a link from a time zone where it's already tomorrow. Nothing after a `#` changes. No other text does either, except that a space keeps the year out of the next number in `Mar.5c` or `Mar,100c`.
- **Writing in a year isn't an edit.** It saves nothing, so it can't replace another tab's notes, and the page says it again at each visit until the notes are edited.
- **Some old notes and links have no record of their day.** They still open, but their dates count from the day when they're next opened, so a `Mar` that has passed by then is next year's. For such a link, that's each time that it's followed, and for earlier notes, it's when Open is pressed.

### Shares

- **Shares with a date of their own keep it,** and it carries on to later options. `Jun +100 shares @ 98` has its own, but with a comma or a line break after `Jun` it doesn't.
- **In a trade that has options, other shares go with its earliest option,** wherever they're written, and no date carries on to them. Options with no date count as the earliest. If the trade has several dates, that card says where the shares are counted.
- **In a trade of shares alone, a date carries on to later shares.** Those that have none are compared on the other trade's earliest option.

### Cards and graphs

- **Each date has its own card, and is judged alone.** So a calendar has no combined figure, and its sold call shows an unlimited loss although a later call is held.
- **A card that makes money at any price cautions you to check its premiums.** One that at worst breaks even doesn't.
- **A break-even that four decimals can't write is shown as a decimal after ≈,** with its fraction, such as 102 2/3, under the figure.
- **Each number in a card's four figures stays whole on one line,** in any window from 320 to 1,920 pixels wide, and the page doesn't scroll sideways. Figures that don't fit side by side take more rows, and a number that might be wider than the whole card gets smaller type.
- **In the table of slopes, an amount stays on one line with its sign.** If that's too wide for a phone, the table scrolls sideways, and the page doesn't.
- **A strike's label that would overlap another goes in a second row.** It's left out only if there's no room there either.

### Comparing two trades

- **Trades on different tickers get the heading "Different tickers",** even if a date is missing. Any unlimited loss is still named. Neither trade appears in the other's graph or table, or lends it a date. If just one has a ticker, they're compared as usual.
- **When both trades have options, and just one has options with no date, they're "Not compared yet",** unless their tickers differ. The page says which needs a date, and still names any unlimited loss. Two undated trades are compared.

### The summary

`sell 3 BRK.B Jun28 97.5% p @ 1.25% ref 187.43` is copied like this.

    Short put on BRK.B, spot 187.43
    Sell 3 BRK.B puts struck at 182.7443 (97.5% of spot), 16 Jun 2028
    Net premium: $702.87, you receive
    Break-even: 180.4014
    At expiry, from 149.944 to 224.916: best +$702.87, worst −$9,137.22
    Outside that range it can lose up to $54,120.42

- **A summary is of the trade that's shown,** and the button is disabled while that trade has no legs, or a line that can't be read. Notes after a `#` are left out.
- **Legs, dates and figures are written as on the page,** including `Unlimited`, `None` and `≈`, and the date that undated shares are given. The net premium says how many legs it leaves out, if any have no premium.
- **If the trade has an option and a contract isn't 100 shares, one line after the last leg says so,** such as `Contract size: 1 share` or `Contract size: 1,000 shares`.
- **With no spot, a summary ends with the max profit and the max loss.**
- **With a spot, it has the best and the worst profit from the −20% price to the +20% price** of the table of moves. Every price between them counts.
- **A last line then gives the max loss, if that's more than any loss in the range.** An unlimited loss always is, and a trade that can't lose has no such line.
- **With several dates, each has its own figures after the legs,** under a heading such as "Legs dated 17 Mar 2028, taken alone:".

### The pads and saved notes

- **The notes are saved in the browser.** Each tab edits its own copy, and the next to open starts from the latest edit.
- **Notes that are replaced by anything but typing,** such as an example, a link or another tab, stay under Earlier notes until they're opened or deleted. The first two [known limits](#known-limits) are the exceptions.
- **Undo and redo go back no further than the page's last change to that pad's text.** That can be a link, an example, a line from the guide, notes that are brought back, or a year that's written in.
- **In a window 1,366 pixels wide or more, either pad shows a line of 60 characters on one row.** A line that doesn't fit scrolls sideways, since Stet's code field doesn't wrap.

## Known limits

- When several links are opened at the same moment, some of their trades can be missing from Earlier notes, and the page doesn't say so.
- If the browser's storage is full, notes that an example replaces can be gone after a reload, although the page does say that it couldn't save.
- A link carries the notes after a `#`, which a summary leaves out, so a client who's sent one can read them.
- A link that's made by hand can hide a leg, since a line that follows a `#` note and a lone carriage return is shown in the pad but isn't read.
- A quantity can be read as a strike, so `sell 10 straddle @ 5 ref 100` sells one straddle struck at 10, with no caution.
- A line with just a date parts a sale from the order that's joined to it, so the three lines `sell 10 100c @ 4 and`, `Jun` and `10 110c @ 1` buy the 110 calls.
- Two calendars with the same legs and the same total cost, such as one `@ 3/5` and one `@ 4/6`, are said to be "at a different cost", since each date is compared alone.
- Shares with a missing date get a verdict where options don't, so `buy 100 Jun shares @ 98` and `buy 100 shares @ 98` have "Different payoffs", above a line that asks for a date.
- A summary leaves out the card's cautions, except for missing premiums, so it can tell a client "max loss None" when the premiums are swapped.
- In a comparison, a summary of undated shares can have the other trade's date, although the client never sees that trade.
- A calendar's summary tells the client of one date's unlimited loss, without saying why the dates aren't added up or what the whole trade costs.
- In a high-contrast theme, a slope's legs aren't highlighted in the pad or the list of legs, although the note under the graph still names them.

## The code

A change has to pass these two commands, and the second needs Chromium.

    stet prove --thorough
    stet test --thorough --scripts

| In site/src | What's there |
|-|-|
| shorthand/ | It reads the notes into legs. |
| payoff/ | It has the proved arithmetic. |
| words/ and plot/ | They make the sentences, and lay out a graph. |
| desk.stet and desk/ | They have the page's state, and the folders above have none. Start with desk.stet. |
| views/ | It draws the page. |
| app.tests and page_tests/ | They test the page in a browser, with a file for each subject. Other tests are beside the code that they check. |
| model/ | It has the two slow models, which must import nothing from the page. |
| against_model/ | It has the tests that compare the page with those models. |

Any change to a pad's text, other than typing, has to go through `rewrite` in desk/pads.stet, which gives the pad a new field with no undo steps.

Plain tests don't run the page's own build. In that build, Stet 56 gets `x == some(:case)` wrong if another case of the variant holds a value, so write `x is some(:case)`.

The page uses Stet's look, code field, data table, zoom buttons, tabs, menus, dialog, toasts and icons. It leaves `Zoomable`, which magnifies a picture, because a graph has to be redrawn with new axes. It leaves tooltips, which attach to an element and can't follow a line, panes, because the pad needs no resizing, and extra/undo, because the pad has the browser's own undo.
