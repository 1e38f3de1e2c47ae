# Option Payoff Notepad

Type a trader's shorthand for an option combination. The page spells out every leg, names the combination, and graphs its profit or loss at expiry, with exact break-evens and any unlimited loss stated.

    buy 10 Mar 100c @ 4.20
    sell 20 110c @ 1.35

That reads back as a call ratio spread that costs $1,500, makes at most $8,500, breaks even at 101.50 and 118.50, and has no limit to its loss.

- **Click a slope,** on the graph or in the table, to highlight the legs that produce it. Point at the graph, or press the arrow keys on it, to read off the profit.
- **Add a ticker and a spot,** as in `buy 10 AAPL Jun 95/105% strangle @ 4.5% ref 200`, to write prices as percents and see what a fall of 10% would do.
- **Check against another trade** says whether two have the same payoff, the same shape at a different cost, or where they part.
- **Copy summary** copies the trade as a few lines of plain text, to paste into a chat with a client.
- **How to write it** has the shorthand, and **Examples** has trades to start from.
- The notes are saved in the browser, and **Copy link** puts them in a link. There's no server.
- **Earlier notes** has any that an example, a link or another tab replaced.

It's written in Stet, whose pages are experimental. It has been tried only in Chromium.

    stet run --watch                 # serves it, with Node 22.15 or later
    stet prove --thorough
    stet test --thorough --scripts   # the page tests need Chromium
    stet release                     # writes the site to site/dist

## Tickers

- **A ticker is one to five capitals that aren't a word of the shorthand,** perhaps with a class of one capital, as in `BRK.B`. After a leading `$`, as in `$MAR` or `$C`, they're always a ticker, and never get a year.
- **The words bull, bear, ratio and sold are refused,** in capitals or not, anywhere but in a note. The message names the word and says what to write. For one in capitals, it adds that a ticker of that name needs a `$`, as in `$BULL`. **Any other capitals are still taken for a ticker, even a misspelling,** such as `BAER`.
- **Capitals that touch a digit aren't a ticker,** so `buy 10K 100c` is refused, and `$JUN28` is still a date. A `$` that ends a number, as in `90$P`, isn't a leading one.
- **A ticker in lower case is refused.** Where it would make a quantity look like a strike, as in `buy 10 aapl 200c`, the message names it and asks for capitals.
- **It stands alone, or in an order before the strikes.** Such an order must say its side, so `SEL 10 100c` is refused. Shares have no strike, so `+100 shares AAPL @ 98` is read too.
- **It holds for the whole trade,** and shows on each leg and card. Two different tickers in a trade are refused, with both named.
- **Trades on different tickers get the heading "Different tickers",** even if a date is missing. Any unlimited loss is still named. Neither trade appears in the other's graph or table, or lends it a date. If just one has a ticker, they're compared as usual.

## The spot

- **`ref 200` or `spot 200` gives the current price,** which is above zero. It stands alone, after a lone ticker or date, or at the end of an order. It holds for the whole trade, wherever it's written, and not for the other trade. Two different spots are refused.
- **Strikes, premiums and share prices may be percents of the spot.** The strike `atm` is 100%, and shares with no price trade at the spot. Without a spot these are refused, with a message that asks for one.
- **A `%` after the last price covers those before it,** so `95/105%` means `95%/105%`. Any other mix of dollars and percents is refused, such as `95%/105`, `$95/105%` or `190/atm`.
- **A percent becomes a price rounded to four decimals, a half upward.** The figures and limits use that price, and the list of legs shows both.
- **The graph marks the spot,** which is in view until you zoom.
- **Each break-even, or each end of a range of them, is also given as a move from the spot,** under the figure. That's a percent to one decimal, with a half going away from zero. One that rounds to 0.0% has no sign.
- **Each date has a table of the price and the profit after moves of −20, −10, −5, −2, 0, +2, +5, +10 and +20%,** with no total. It has the other trade's profit too, if that trade's curve is on the card's graph. If either of those curves has an unlimited loss, the last row says whose.

These must always hold:

- Legs on different tickers never share a curve, and are never said to have the same payoff or shape.
- Each profit in the table is exactly its curve's at the price shown.
- Adding or changing a spot changes no curve, break-even or verdict of a trade whose prices are all written in dollars.

## The summary

    Short put on BRK.B, spot 187.43
    Sell 3 BRK.B puts struck at 182.7443 (97.5% of spot), 16 Jun 2028
    Net premium: $702.87, you receive
    Break-even: 180.4014
    At expiry, from 149.944 to 224.916: best +$702.87, worst −$9,137.22
    Outside that range it can lose up to $54,120.42

- **It's of the trade that's shown,** and the button is disabled while that trade has no legs, or a line that can't be read. Notes after a `#` are left out.
- **Legs, dates and figures are written as on the page,** including `Unlimited`, `None` and `≈`. The net premium says how many legs it leaves out, if any have no premium. Undated shares have the date that the list of legs gives them, which in a comparison may be the other trade's.
- **If the trade has an option and a contract isn't 100 shares, one line after the last leg says so,** such as `Contract size: 1 share` or `Contract size: 1,000 shares`.
- **With no spot, it ends with the max profit and the max loss.**
- **With a spot, it has the best and the worst profit from the −20% price to the +20% price** of the table of moves. Every price between them counts.
- **A last line then gives the max loss, if that's more than any loss in the range.** An unlimited loss always is, and a trade that can't lose has no such line.
- **Several dates are never added up.** After the legs, each date has its own figures, under a heading such as "Legs dated 17 Mar 2028, taken alone:". The ticket doesn't cover this, so it follows the cards.

These must always hold:

- Some price in the summary's range reaches its best, some price reaches its worst, and none there goes past either.
- Copying a summary changes neither the notes nor anything that's saved. Like any click, one on this button lets the page notice a new day, and so write in a year that's already due.

## Dates

- **A date keeps the day that it meant when it was typed:** in an open tab, in saved notes, in a link and under Earlier notes, for both trades. A month that's newly typed is the next one to come, even in old notes. An example counts from the day when it's picked, and the first screen's from the day when it's first shown.
- **Once a date with no year would mean another day, the page writes its year into the pad,** so `Mar` becomes `Mar27` and `5Mar` becomes `5Mar27`, and it says so under that pad. That goes for a line that can't be read yet, and for a link from a time zone where it's already tomorrow. Nothing after a `#` changes. No other text does either, except that a space keeps the year out of the next number in `Mar.5c` or `Mar,100c`.
- **Writing in a year isn't an edit.** It saves nothing, so it can't replace another tab's notes, and the page says it again at each visit until the notes are edited.
- **Notes and links from before dates were kept have no record of their day.** They still open, but their dates count from the day when they're next opened, so a `Mar` that has passed by then is next year's. For such a link, that's each time that it's followed, and for earlier notes, it's when Open is pressed.
- **In a trade that has options, shares with no date in their own order go with its earliest option,** wherever they're written, and no date carries on to them. Options with no date count as the earliest. If the trade has several dates, that card says where the shares are counted. So if each option has its own date, reordering the lines changes no figure and no verdict. A line that could mean two things in its new place is still refused, as `-100c Jun +100 shares @ 98` is under a March option.
- **Shares with a date of their own keep it,** and it carries on to later options. `Jun +100 shares @ 98` has its own, but with a comma or a line break after `Jun` it doesn't.
- **In a trade of shares alone,** a date carries on to later shares. Those that have none are compared on the other trade's earliest option.
- **When both trades have options, and just one has options with no date, they're "Not compared yet",** unless their tickers differ. The page says which needs a date, and still names any unlimited loss. Two undated trades are compared.
- **A date that stands apart from the order before it is refused, if no order follows on that line,** as in `sell 10 110c @ 1, Sep`. That goes for a comma, a semicolon and `and`, whatever the next line holds.
- **A date on a line with no order is for the orders below it, even if there are none.** So `Sep` alone on the last line dates nothing, and the page doesn't say so.
- **A calendar's months each count from today,** so `Dec/Mar` is refused in January.
- **`19 Mar 100c` is 19 contracts,** `Mar28` is in 2028, `Mar-100c` is a sale, and a fresh line with no side buys.

## The rules, and what's proved

These are proved for any list of legs, against the textbook definition of a leg's profit in [leg.stet](site/src/payoff/leg.stet). A curve is the payoff of one date's legs, so each figure is for one date. "Every price" includes the fractions that fall between two that can be typed.

The proofs start at the legs and stop at numbers. Getting the legs from what you type, and putting the numbers on the screen or in a summary, are [only tested](#whats-only-tested).

| Rule | What's proved | In site/src |
|-|-|-|
| The curve is exact. | Its straight stretches cover every price from zero up, and each equals the sum of the legs' profits. | payoff/curve.stet |
| The graph cuts no corner. | The points of its line rise in price from edge to edge, include every strike in view, and each has the true profit. | plot/range.stet |
| The net premium is right. | It's exactly what the legs' costs take off the profit, at every price. Working out those costs from the premiums that you type is only tested. | payoff/curve.stet |
| Break-evens are exact. | A price is among those found just when the profit there is zero. They're in rising order, and no two touch. | payoff/levels.stet |
| It's right about where a trade makes and loses money. | Every price in a range that's said to gain does, and likewise for a loss. Every price that doesn't break even is in one of those ranges. | payoff/zones.stet |
| The extremes are exact. | If a best or a worst outcome is given, no price goes past it, and some price reaches it. | payoff/extremes.stet |
| An unlimited loss is never missed. | A date's loss is called unlimited just when it has more calls and shares sold than bought, whatever the graph shows. That loss grows with every rise above the last strike, and any other has a limit. It gets a warning, and a comparison says whose it is. For trades on different tickers, that last part is only tested. | payoff/extremes.stet, words/readback.stet, words/verdict.stet |
| Different expiries are never merged. | A curve can't hold a leg of another date. Each date has one curve, with all of its legs, and no other date has one. | payoff/curve.stet, payoff/trade.stet |
| The earliest option, which undated shares go with, is the right one. | One is found whenever the trade has an option, and no option has an earlier date. One with no date counts as the earliest. | payoff/trade.stet |
| A slope's legs are the right ones. | They're just the legs whose own profit changes as that slope begins. Each one's part is that change, and the parts add up to the slope. | payoff/curve.stet, payoff/leg.stet |
| A comparison is right. | Each date that either trade has is compared once. "Same" means equal at every price. "At a different cost" means that one is ahead by the stated amount at every price. "Different" means that it's neither. | payoff/compare.stet |
| A missing date gets no verdict. | Unless the tickers differ, the heading is "Not compared yet" just when both trades have options and only one of them has options with no date. That's the one that's found to need a date. | words/verdict.stet |
| Two trades part where they're said to. | Their slopes differ on that stretch and agree below it, and their profits differ at the price that's shown. This is proved in steps of $0.0001, for prices below $10,000,000, which is ten times what can be typed. | payoff/compare.stet |
| Different tickers are kept apart. | The heading is "Different tickers" just when both trades have a ticker and those differ. No leg of one is then set against a leg of the other, and neither gets the other's curves to draw. Any other two trades are compared as above. | words/verdict.stet, shorthand/reading.stet |
| Percents are rounded as they should be. | A percent of the spot is the nearest $0.0001, a half upward. A move from the spot is the nearest tenth of a percent to the exact price's, a half away from zero. | payoff/spot.stet |
| The table of moves is exact. | It has the nine moves, each with its rounded price, and each profit is the true one at that price, for both curves. It ends in a warning just when either curve's loss is unlimited. Picking the other trade's curve, and saying whose loss it is, are only tested. | payoff/moves.stet, words/verdict.stet |
| A summary's range is exact. | It runs from the spot's rounded −20% price to its +20% price. Some price in it reaches the best, some price reaches the worst, and none there goes past either. | payoff/moves.stet, payoff/extremes.stet |
| A summary's range hides no loss. | The max loss is picked for the last line just when it's more than any loss in the range. An unlimited loss always is. | payoff/moves.stet |
| Only a whole trade has a summary. | There's a summary just when the trade has an order, and no line of it was refused. | words/summary.stet |
| The spot is in view. | It's among the prices that a graph starts with. | plot/range.stet |
| Free money is noticed. | A curve is found to make money at any price just when its profit is above zero at every price. | words/cautions.stet |

The proofs are about calls that return, so they don't rule out a panic. Money is held in 128 bits, which is checked as the page runs, and tested with the largest trades that can be typed. The proofs also trust Stet to build the page correctly, and [one fault in that](#the-code) is known.

## What's only tested

- **From shorthand to legs.** That's each leg's side, size, strike, cost and date, including the date that undated shares get. It's also finding the ticker and the spot, telling percents from dollars, and refusing a line, such as one with a second ticker.
- **From numbers to what you see.** That's naming combinations, writing figures and sentences on the page and in a summary, fitting them on a card, and placing points on the graph. It's also that each warning and caution reaches the screen, and that there are no figures and Copy summary is disabled while a line can't be read.
- **Keeping notes.** That's saving, links, Earlier notes, writing in years, and undo and redo.

The compiler checks that the action which copies a summary never uses the browser's storage. That a click on its button leaves the notes and what's saved alone is tested.

site/src/model/ has a slow model that works in exact fractions, and shares no code with the page. The tests in site/src/against_model/ compare the two.

- **Thousands of generated trades** go from shorthand to words, and have to match it. They have up to six orders, with every structure, ratios, both kinds of premium, several dates and each contract size. That covers the legs, the four figures and their notes, the sentences, the warning, the table of slopes, the comparison, and the summary after its first line, with a spot and without. They're also shuffled, and have to keep their figures and verdicts.
- **Those trades are also quoted in percents** of a generated spot, and their legs, moves and tables have to match it. Priced in dollars, they have to keep their curves and verdicts when a spot is added to any line.
- **Twelve pairs of trades** are typed into the page in Chromium. Every card has to match the model, and so do the list of legs, each slope's highlight, the verdict, the copied summary, and the lines, dots and buttons on each graph.

Dates are tested against counting the days. Shorthand is written in many ways, each of which has to be read as it was meant or else refused. Generated notes have to keep their legs and all of their text on any other day, and four drawn sessions come back to them by a tab, a link and Earlier notes. Twelve drawn sessions in three tabs check that only typing loses notes. Twelve more check undo and redo, in each pad and after each way that the page changes one. A card's figures are measured at drawn lengths and window widths, and at the longest that the limits allow. The rest is tested by examples, including every familiar name, 100 legs and 100 dates.

## What was decided where the brief is silent

- **A trade has no figures, and isn't compared, while any of its lines can't be read,** since the missing leg could be the one that makes the loss unlimited. Shorthand that could mean two things, such as `sell 10 calls`, `buy 100c 4.20`, `buy $5,000 stock @ 98`, `Mar-27 100c`, `Mar27.5c` or `Mar -100c Jun +100c`, is refused.
- **A calendar has no combined figure.** Each date is judged alone, so its sold call shows an unlimited loss although a later call is held. It needs a premium for each leg, since a net one can't be split between dates.
- **A date carries on** to the options after it, except a calendar's two. Options that come before any date have a curve of their own.
- **`Mar` is the next third Friday in March,** counting from the day when it's typed in the writer's own time zone, with no allowance for holidays.
- **To buy a structure** is to buy the lower call of a call spread, the higher put of a put spread, the call of a risk reversal, the put of a collar, the inner legs of an iron condor or iron butterfly, and the later leg of a calendar.
- **A missing premium counts as zero,** and the page says so, on the card and under a verdict.
- **A card that makes money at any price cautions you to check its premiums.** One that at worst breaks even doesn't.
- **A break-even that four decimals can't write is shown as a decimal after ≈,** with its fraction, such as 102 2/3, under the figure.
- **Each number in a card's four figures stays whole on one line,** in any window from 320 to 1,920 pixels wide, and the page doesn't scroll sideways. Figures that don't fit side by side take more rows, and a number that might be wider than the whole card gets smaller type.
- In the table of slopes, an amount stays on one line with its sign. If that's too wide for a phone, the table scrolls sideways, and the page doesn't.
- A strike's label that would overlap another goes in a second row. It's left out only if there's no room there either.
- Prices start at zero, and money is in dollars. A number has up to four decimals and is at most 1,000,000, a leg is on at most a billion shares, and a trade has at most 100 legs.
- In a window 1,366 pixels wide or more, either pad shows a line of 60 characters on one row. A line that doesn't fit scrolls sideways, since Stet's code field doesn't wrap.
- **Undo and redo never leave a pad with text that it didn't once hold.** They go back no further than the page's last change to that pad's text: a link, an example, a line from the guide, notes that are brought back, or a year that's written in.
- Each tab edits its own copy of the notes, and the next to open starts from the latest edit. Notes that are replaced by anything but typing stay under Earlier notes until they're opened or deleted, unless the browser's storage is full.

## The code

In site/src, shorthand/ reads the notes into legs, payoff/ has the proved rules, words/ makes the sentences, and plot/ lays out a graph. None of those has any state. desk.stet and desk/ have the page's state, and views/ draws it. Any change to a pad's text, other than typing, has to go through `rewrite` in desk/pads.stet, which gives the pad a new field with no undo steps.

Plain tests don't run the page's own build. In that build, Stet 56 gets `x == some(:case)` wrong if another case of the variant holds a value, so write `x is some(:case)`.

The page uses Stet's look, code field, data table, zoom buttons, tabs, menus, dialog, toasts and icons. It leaves `Zoomable`, which magnifies a picture, because a graph has to be redrawn with new axes. It leaves tooltips, which attach to an element and can't follow a line, panes, because the pad needs no resizing, and extra/undo, because the pad has the browser's own undo.
