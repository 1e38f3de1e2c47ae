import ../payoff/samples { march }

expect [0, 1_000_000, 1_025_000, 10_825, 10_820, 500, 12_345_670_000].map(it => decimal(it))
  == ["0", "100", "102.50", "1.0825", "1.082", "0.05", "1,234,567"]

expect [0, 1_000_000, 45_000, -5000, 12_500, 10_820, 500, 12_345_000].map(it => short_decimal(it))
  == ["0", "100", "4.5", "0.5", "1.25", "1.082", "0.05", "1,234.5"]

expect [-5000, 0, 10_050_000].map(it => signed_dollars(it)) == ["−$0.50", "$0", "+$1,005"]

test "a price between two ticks is shown as a fraction in its lowest terms" {
  price = ExactPrice { top: 6_040_000, bottom: 6 }
  expect exact(price) == "100\u{a0}2/3"
  expect nearest(price) == "≈\u{a0}100.6667"
  expect exact(ExactPrice { top: 10_000, bottom: 7 }) == "1/7"
  expect exact(ExactPrice { top: 3_075_000, bottom: 3 }) == "102.50"
}

test "a decimal reads back as the same ticks" (ticks: u32) {
  (whole, point) = decimal(ticks).cut('.')
  expect "{whole.replace(",", "")}{(point else "").pad_end(4, '0')}".to_int() == some(Int(ticks))
}

expect expiry(march) == "19 Mar 2027"
expect listed(["a", "b", "c"]) == "a, b and c"
