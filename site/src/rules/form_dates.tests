import ./helpers { day }

test "the last date is the same day next year, or 28 February from a leap day" {
  (today, last, next) = each(
    ("2027-03-01", "2028-03-01", "2028-03-02"),
    ("2027-02-28", "2028-02-28", "2028-02-29"),
    ("2028-02-29", "2029-02-28", "2029-03-01"),
    ("2027-12-31", "2028-12-31", "2029-01-01"),
  )
  expect checked_date(day(last), day(today)) == day(last)
  expect checked_date(day(next), day(today)) fails Refusal.too_far_ahead
}

test "any date up to 365 days ahead is taken, and none past 366" (today: Date, ahead: i16) {
  date = today.plus_days(ahead) else return
  if ahead <= 365 { expect checked_date(date, today) == date }
  if ahead > 366 { expect checked_date(date, today) fails Refusal.too_far_ahead }
}
