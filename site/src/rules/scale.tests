test "the line has a round amount to spare at each end" {
  line = Scale([25_000], [20_000])
  expect line.marks == [15_000, 20_000, 30_000]
  expect [20_000, 25_000].map(amount => line.percent(amount).to_fixed(1)) == ["50.0", "66.7"]
}

test "any points fit on a line of a few marks, in order" (a: amounts.Yen, b: amounts.Yen) {
  line = Scale([a, b], [a])
  expect line.marks.size <= 7 and line.marks.has(a)
  expect 0.0 < line.percent(min(a, b)) <= line.percent(max(a, b)) < 100.0
  expect (line.percent(a) == line.percent(b)) == (a == b)
}

test "a line with three named amounts has them all, among eight marks at most" (
  a: amounts.Yen,
  b: amounts.Yen,
) {
  named = [30_000, 20_000, 24_000]
  line = Scale([a, b], named)
  expect line.marks.size <= 8 and named.all(amount => line.marks.has(amount))
}
