fn usual(occasion: Occasion, relation: Relation, party: Party) -> Int {
  going_rate(occasion, relation) + meal_cost(occasion, party)
}

test "a friend's wedding comes to the amounts that everyone knows" {
  expect usual(:wedding, :friend, Party {}) == 10_000
  expect usual(:wedding, :friend, Party { adults: 1 }) == 30_000
  expect usual(:wedding, :friend, Party { adults: 2 }) == 50_000
  expect usual(:wedding, :friend, Party { adults: 2, children: 1 }) == 55_000
}

test "one envelope covers a household at a funeral, but a memorial service has a meal" {
  expect usual(:funeral, :sibling, Party { adults: 3 }) == 30_000
  expect usual(:memorial, :sibling, Party { adults: 2, children: 1 }) == 23_000
}
