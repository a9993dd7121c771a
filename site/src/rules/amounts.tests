test "a small number is avoided wherever it appears" {
  expect rules_out(4, each(400, 4_000, 14_000, 40_000))
  expect rules_out(13, 130_000)
  expect not rules_out(13, each(10_000, 30_000, 31_000, 103_000))
}

test "a number of 1,000 or more rules out only itself" {
  expect rules_out(20_000, 20_000) and rules_out(1_000, 1_000)
  expect not rules_out(20_000, each(2_000, 120_000, 200_000))
  expect not rules_out(1_000, 10_000)
}

test "the nearest amount steps round the list" {
  expect nearest_allowed(41_000, cash_amounts, [], :down) == 40_000
  expect nearest_allowed(41_000, cash_amounts, [4], :down) == 50_000
  expect nearest_allowed(41_000, cash_amounts, [4, 5], :up) == 30_000
}

test "a tie goes the way that is asked for" {
  expect nearest_allowed(40_000, cash_amounts, [4], :up) == 50_000
  expect nearest_allowed(40_000, cash_amounts, [4], :down) == 30_000
}

test "there is no amount when every digit is avoided" {
  expect nearest_allowed(30_000, cash_amounts, [1, 2, 3, 4, 5, 6, 7, 8, 9], :up) is none
}

expect cash_amounts.all(amount => amount % smallest_note == 0)
expect yen(1_234_500) == "¥1,234,500"

test "an amount is read as people type it, and only in whole yen" {
  expect read_yen(each("30000", " ¥30,000 ", "￥３０，０００", "30000円")) == 30_000
  expect read_yen(each("", "0", "-5", "30,00", "100.5", "100000000", "lots")) is none
}

test "two amounts aren't run together into one" {
  expect read_yen(each("5000円5000円", "¥5000¥3000", "10円50")) is none
}

test "a sign for yen is taken at either end of a figure, and nowhere inside it" (amount: Yen) {
  for figure in ["{amount}", amount.with_commas()] {
    for sign in ["¥", "￥", "円"] {
      expect read_yen("{sign} {figure}") == amount and read_yen("{figure} {sign}") == amount
      for at in 1..figure.size {
        expect read_yen("{figure[..at]}{sign}{figure[at..]}") is none
      }
    }
  }
}

test read_yen {
  "3万"                     => 30_000
  "5千円"                   => 5_000
  "1万5千"                  => 15_000
  " ￥１０万５千円\u{3000}" => 105_000
  "15千"                    => 15_000
  "1,000万"                 => 10_000_000
  "9999万9千"               => 99_999_000
}

test "only whole 万 and 千 are read, in that order" {
  expect read_yen(each("万", "千", "1.5万", "1万千", "万5千", "5千1万", "5千万", "1万1万")) is none
  expect read_yen(each("1万5", "1万5000", "1万15千", "1万-5千", "-1万", "0万", "1万円5千")) is none
  expect read_yen(each("10000万", "100000千", "9223372036854775807万", "1万9223372036854775807千"))
    is none
}

test "any number of 万 and 千 comes to their sum" (ten_thousands: u8) {
  for thousands in 1..=9 {
    written = if ten_thousands == 0 { "{thousands}千" } else { "{ten_thousands}万{thousands}千" }
    expect read_yen(written) == 10_000 * Int(ten_thousands) + 1_000 * thousands
  }
}

expect read_figure("￥３０，０００") == 30_000 and read_figure("3万") is none
