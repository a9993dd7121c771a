test "a small number is avoided wherever it appears" {
  expect rules_out(4, each(400, 4_000, 14_000, 40_000))
  expect rules_out(13, 130_000)
  expect not rules_out(13, each(10_000, 30_000, 31_000, 103_000))
}

test "a number of 1,000 or more rules out only itself" {
  expect rules_out(20_000, 20_000) and rules_out(1_000, 1_000)
  expect not rules_out(20_000, each(2_000, 120_000, 200_000))
  expect not rules_out(1_000, 10_000)
}

test "the nearest amount steps round the list" {
  expect nearest_allowed(41_000, cash_amounts, [], :down) == 40_000
  expect nearest_allowed(41_000, cash_amounts, [4], :down) == 50_000
  expect nearest_allowed(41_000, cash_amounts, [4, 5], :up) == 30_000
}

test "a tie goes the way that is asked for" {
  expect nearest_allowed(40_000, cash_amounts, [4], :up) == 50_000
  expect nearest_allowed(40_000, cash_amounts, [4], :down) == 30_000
}

test "there is no amount when every digit is avoided" {
  expect nearest_allowed(30_000, cash_amounts, [1, 2, 3, 4, 5, 6, 7, 8, 9], :up) is none
}

expect cash_amounts.all(amount => amount % smallest_note == 0)
expect yen(1_234_500) == "¥1,234,500"

test "an amount is read as people type it, and only in whole yen" {
  expect read_yen(each("30000", " ¥30,000 ", "￥３０，０００", "30000円")) == 30_000
  expect read_yen(each("", "0", "-5", "30,00", "100.5", "100000000", "lots")) is none
}

test "two amounts aren't run together into one" {
  expect read_yen(each("5000円5000円", "¥5000¥3000", "10円50")) is none
}

test "a sign for yen is taken at either end of a figure, and nowhere inside it" (amount: Yen) {
  for figure in ["{amount}", amount.with_commas()] {
    for sign in ["¥", "￥", "円"] {
      expect read_yen("{sign} {figure}") == amount and read_yen("{figure} {sign}") == amount
      for at in 1..figure.size {
        expect read_yen("{figure[..at]}{sign}{figure[at..]}") is none
      }
    }
  }
}
