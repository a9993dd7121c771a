import ./helpers { asking, brother, given, mori, received, stranger }

fn amounts_found(entries: [Gift], occasion: Occasion, source: Source) -> List<Int> {
  find(entries, asking(occasion), source).map(it => Int(it.gift.amount))
}

test "each gift belongs to one source at most" {
  entries = [
    received(mori, :birth, 1_000, relation: :aunt),
    given(mori, :birth, 2_000),
    given(brother, :birth, 3_000),
    given(brother, :birth, 4_000, relation: :aunt),
    received(brother, :birth, 5_000),
    given(stranger, :birth, 6_000),
    given(stranger, :wedding, 7_000),
  ]
  expect amounts_found(entries, :birth, :from_them) == [1_000]
  expect amounts_found(entries, :birth, :to_siblings) == [2_000, 3_000]
  expect amounts_found(entries, :birth, :with_others) == [5_000, 6_000]
}

test "the same occasion comes before the same mood, and other moods never count" {
  entries = [
    received(mori, :funeral, 1_000),
    received(mori, :illness, 2_000),
    received(mori, :birth, 3_000),
    received(mori, :new_home, 4_000),
  ]
  expect amounts_found(entries, :birth, :from_them) == [3_000]
  expect amounts_found(entries, :wedding, :from_them) == [3_000, 4_000]
  expect amounts_found(entries, :memorial, :from_them) == [1_000]
  expect amounts_found(entries[..2], :wedding, :from_them) == []
}

test "only the latest three count, in whatever order they were entered" {
  entries = [2012, 2024, 2003, 2018].map(year => received(mori, :birth, year, "{year}-01-01"))
  expect amounts_found(entries, :birth, :from_them) == [2024, 2018, 2012]
}

test "a gift's worth follows the seats" {
  couple = received(mori, :wedding, 50_000, adults: 2)
  expect [3, 2, 1, 0].map(adults => worth(couple, asking(:wedding, adults)))
    == [70_000, 50_000, 30_000, 16_666]
}

test "a gift counts for a third of itself, however little its seats leave" {
  // Two seats cost 40,000, which is more than the whole gift.
  small = received(mori, :wedding, 30_000, adults: 2)
  expect [2, 1, 0].map(adults => worth(small, asking(:wedding, adults))) == [30_000, 10_000, 10_000]

  // The third is what's scaled, here by a half.
  expect worth(small, asking(:school)) == 5_000
}

test "a gift at another occasion is scaled by the going rates" {
  // A cousin usually gets 5,000 for starting school, and 10,000 and the seats for a wedding.
  expect worth(received(mori, :school, 10_000), asking(:wedding, adults: 1)) == 40_000
  expect worth(received(mori, :wedding, 50_000, adults: 1), asking(:school)) == 15_000
}
