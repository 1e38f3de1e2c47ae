import ./samples { curve_of, legs_of, read_notes }
import ../payoff/samples as payoff { dollars, march, option }

test "an option is on its contract's shares, and stock is counted in shares" {
  expect legs_of("sell 3 Mar 100p @ 2, +50 shares @ 98", size: :hundred)
    == [option(:put, -300, 100, premium: 2, on: march), option(:stock, 50, 98, on: march)]
}

test "each structure is the legs that a desk means by it" {
  (short, long) = each(
    ("2 100/110 cs @ 4/1", "+2 100c @ 4 -2 110c @ 1"),
    ("-2 110/100 call spreads @ 1/4", "+2 110c @ 1 -2 100c @ 4"),
    ("90/100 ps @ 1/4", "-90p @ 1 +100p @ 4"),
    ("3 100/110 1x2 cs @ 4/1", "+3 100c @ 4 -6 110c @ 1"),
    ("100/90 2x3 ps @ 4/1", "+2 100p @ 4 -3 90p @ 1"),
    ("-100 straddle @ 4/3", "-100c @ 4 -100p @ 3"),
    ("95/105 strangle", "+95p +105c"),
    ("95/105 rr", "-95p +105c"),
    ("95/105 collar", "+95p -105c"),
    ("100 synthetic", "+100c -100p"),
    ("90/100/110 fly", "+90c -2 100c +110c"),
    ("90/100/110 put fly", "+90p -2 100p +110p"),
    ("sell 90/100/110 iron fly", "+90p -100p -100c +110c"),
    ("90/95/105/110 condor", "+90c -95c -105c +110c"),
    ("90/95/105/110 put condor", "+90p -95p -105p +110p"),
    ("sell 90/95/105/110 ic", "+90p -95p -105c +110c"),
    ("95/105 box", "+95c -95p -105c +105p"),
    ("Mar/Jun 100c cal @ 3/5", "-Mar 100c @ 3 +Jun 100c @ 5"),
    ("Mar/Jun 100 put calendar", "-Mar 100p +Jun 100p"),
  )
  expect legs_of(short) == legs_of(long)
}

test "every spelling of a word means the same" {
  (plain, others) = each(
    ("+2 100c", "buy 2 100c|b 2 100 call|long 2 100 calls|2x100c|2×100c|2 lots 100c|2 lot 100c"),
    ("-2 100p", "sell 2 100p|s 2 100 put|short 2 100 puts|write 2 contracts 100p|−2 100p|–2 100p"),
    ("+100c +90p", "100c and 90p|100c; 90p|100c, 90p|100c\r\n90p|1 contract\t100c\u{a0}+90p"),
    ("5 shares @ 98", "5 share at 98|5 sh @ $98|5 stock @ 98.0000"),
    ("90/95 cs @ 2 cr", "90/95 call spread @ 2 credit|90/95 c spread at 2cr"),
    ("-90/95 ps @ 2 db", "-90/95 put spread @ 2 debit|-90/95p spread @ 2db"),
    ("90 straddle", "90 strad|1 90 straddles"),
    ("90/95 strangle", "90/95 strang"),
    ("90/95 rr", "90/95 risk reversal|90/95 risky"),
    ("90/95 collar", "90/95 fence"),
    ("90 synthetic", "90 synth"),
    ("1/2/3 fly", "1/2/3 butterfly|1/2/3 call butterfly|1/2/3 call fly|1/2/3 cfly"),
    ("1/2/3 put fly", "1/2/3 put butterfly|1/2/3 pfly"),
    ("1/2/3 iron fly", "1/2/3 iron butterfly|1/2/3 ifly"),
    ("1/2/3/4 condor", "1/2/3/4 call condor"),
    ("1/2/3/4 put condor", "1/2/3/4 pcondor"),
    ("1/2/3/4 ic", "1/2/3/4 iron condor"),
    ("90/95 box", "90/95 box spread"),
    ("Mar/Jun 90 cal", "Mar/Jun 90 calendar|Mar/Jun 90 call calendar|Mar/Jun 90 call cal"),
    ("Mar/Jun 90 put calendar", "Mar/Jun 90 put cal|Mar/Jun 90p cal"),
  )
  for other in others.split('|') { expect legs_of(other) == legs_of(plain) }
}

test "no word of an order is passed over" {
  notes = each(
    "Mar/Jun 100 shares @ 98",
    "5 1x2 shares @ 98",
    "100 shares @ 98 cr",
    "100 shares @ 98/99",
    "5 100 shares @ 98",
    "100/110 1x2 1x3 cs",
    "100/110 cs @ 4/1 cr",
    "100/110 cs @ 4/1/2",
    "100/110c",
    "100 call put",
    "Mar/Mar 100 cal",
    "Mar/Jun/Sep 100 cal",
    "sell Mar",
    "Mar @ 2",
    "Mar/Jun",
    "sell 100c, Jun, 110c",
  )
  expect read_notes(notes).problems.size == 1
}

test "a sale can follow a date where it can't be that date's year" {
  (short, long) = each(
    ("Mar -27 100c", "sell 27 Mar 100c"),
    ("Mar27-27 100c", "sell 27 Mar 100c"),
    ("Mar-2 100c", "sell 2 Mar 100c"),
    ("Mar-90p", "sell Mar 90p"),
    ("Mar-90.5p", "sell Mar 90.5p"),
    ("Mar-90/95 ps", "sell Mar 90/95 ps"),
  )
  expect legs_of(short) == legs_of(long)
}

test "each structure's sample can be read" { expect legs_of(each(Structure.all).sample()).size > 0 }

test "a net premium is paid by a buyer and received by a seller, unless it says otherwise" {
  expect curve_of("buy 5 90/100/110 fly @ 2", size: :ten).cost() == dollars(100)
  expect curve_of("sell 5 90/95/105/110 ic @ 2").cost() == dollars(-10)
  expect curve_of("buy 5 100/110 2x3 cs @ 2 cr").cost() == dollars(-10)
  expect curve_of("sell 5 95/105 rr @ 2 db").cost() == dollars(10)
}

test "a mistake is explained" {
  (notes, advice) = each(
    ("buy 10 100", "Say what's being traded"),
    ("100 wibble", "“wibble” isn't a known"),
    ("buy 10 Mar call", "Give 1 strike,"),
    ("100/110 fly", "Give 3 strikes,"),
    ("100/100 cs", "Give different strikes"),
    ("110/90/100 fly", "Give different strikes"),
    ("105/95 box", "Give different strikes"),
    ("sell 10 calls @ 2", "Give both a quantity and a strike"),
    ("sell 100c and 110c", "Say buy or sell"),
    ("sell 100c and\n110c", "Say buy or sell"),
    ("Mar-27 100c @ 2", "That could be a year or a sale"),
    ("19Mar-2027 100c", "That could be a year or a sale"),
    ("Mar–27 100c @ 2", "That could be a year or a sale"),
    ("sell 10 Mar27.5c", "Put a space between the date and"),
    ("0c", "A strike has to be above zero"),
    ("0 100c", "A quantity has to be"),
    ("1.5 100c", "A quantity has to be"),
    ("100 shares", "Stock needs"),
    ("stock @ 98", "Stock needs"),
    ("buy $5,000 stock @ 98", "Stock is counted in shares"),
    ("sell 5 lots stock @ 98", "Stock is counted in shares"),
    ("buy $2 100c", "A quantity isn't in dollars"),
    ("1 100 1x2 straddle", "A ratio goes with"),
    ("Mar/Jun 100c", "Only a calendar"),
    ("Jun27/Mar27 100 cal", "A calendar needs two dates"),
    ("Mar/Jun 100 cal @ 2", "Each date has its own curve"),
    ("100c @ 1/2", "Give one premium"),
    ("90/100/110 fly @ 1/2", "Give one net premium"),
    ("100c @ 2 cr", "cr and db are only"),
    ("1,000,000 90/100/110 fly", "A leg can be on at most"),
  )
  expect read_notes(notes, size: :thousand).problems.map(it => it.message.first_bytes(advice.size))
    == [advice]
}
