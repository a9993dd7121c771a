import ./customs { Occasion }
import ./gifts { FamilyId, Reply, ReturnGift }
import ./helpers { day, given, received }
import ./ledger { Refusal }

const mori = FamilyId(1)

fn ledger_of(entries: [Gift]) -> Ledger {
  var book = Ledger()
  _ = book.add_family("Mori", :cousin) catch _ { panic("the ledger was empty") }
  for gift in entries {
    book.record(gift) catch _ { panic("the family was just added") }
  }

  book
}

fn returned(amount: Yen, date: Str = "2020-07-01") -> Reply {
  :returned(ReturnGift { date: day(date), amount })
}

fn return_for(amount: Yen) -> Yen? { suggest(Ledger(), received(mori, :birth, amount)).amount }

test "a return is about half, or a third of a large gift" {
  expect [3_000, 5_000, 10_000, 30_000, 40_000, 50_000, 100_000].map(n => return_for(n) else 0)
    == [1_500, 2_500, 5_000, 15_000, 15_000, 15_000, 35_000]
}

test "a return can be one of the shop's prices between the round figures" {
  expect [7_000, 24_000, 75_000].map(n => return_for(n) else 0) == [3_500, 12_000, 25_000]
}

test "a return avoids the household's numbers, and a token gift gets none" {
  expect return_for(8_000) == 3_500
  expect return_for(100) is none
}

test "a larger gift never gets a smaller return" (amount: Yen, other: Yen) {
  expect (return_for(min(amount, other)) else 0) <= (return_for(max(amount, other)) else 0)
}

test "the latest return for the same gift at the same kind of occasion is the model" {
  model = Gift { ..received(mori, :birth, 10_000, "2020-05-01"), reply: returned(3_300) }
  book = ledger_of([
    model,
    Gift { ..received(mori, :birth, 10_000, "2015-01-01"), reply: returned(7_000) },
    Gift { ..received(mori, :funeral, 10_000), reply: returned(2_000) },
    Gift { ..given(mori, :birth, 10_000), reply: returned(1_000) },
  ])
  expect suggest(book, received(mori, :birth, 10_000))
    == Suggestion { amount: 3_300, target: 3_300, basis: :same_as(model) }
}

fn answered(date: Str, reply: Reply) -> Gift {
  Gift { ..received(mori, :birth, 10_000, date), reply }
}

fn next_return_after(entries: [Gift]) -> Yen? {
  suggest(ledger_of(entries), received(mori, :birth, 10_000, "2026-04-01")).amount
}

test "the last return that was sent is the model, even if its gift came first" {
  slow = answered("2026-01-01", returned(3_000, "2026-03-01"))
  prompt = answered("2026-01-10", returned(5_000, "2026-01-20"))
  expect next_return_after(each([slow, prompt], [prompt, slow])) == 3_000
}

test "of returns sent on one day, the later gift's is the model, and then the first entered" {
  earlier = answered("2026-01-01", returned(2_000, "2026-03-01"))
  later = answered("2026-01-10", returned(3_000, "2026-03-01"))
  twin = answered("2026-01-10", returned(3_500, "2026-03-01"))
  expect next_return_after(each([earlier, later], [later, earlier], [later, twin])) == 3_000
}

test "a return to a guest at the meal, or one that cost as much as its gift, is no model" {
  usual = Gift { ..received(mori, :wedding, 30_000), reply: returned(10_000) }
  guest = Gift {
    ..received(mori, :wedding, 30_000, adults: 1),
    reply: returned(3_000, "2021-01-01"),
  }

  lavish = Gift { ..usual, reply: returned(30_000, "2021-01-01") }
  book = ledger_of([usual, each(guest, lavish)])
  expect suggest(book, received(mori, :wedding, 30_000)).amount == 10_000
}

test "a return names its rule on each side of 30,000 and 45,000" {
  bases =
    [30_000, 30_002, 44_999, 45_000].map(n => suggest(Ledger(), received(mori, :birth, n)).basis)
  expect bases == [:half, :between, :between, :third]
}

test "what is owed follows the list, even where an earlier return didn't" {
  var book = ledger_of([
    answered("2020-06-01", returned(4_000)),
    received(mori, :birth, 10_000),
    received(mori, :funeral, 10_000),
  ])
  expect owed(book).map(it => it.suggestion.amount else 0) == [3_500, 5_000]
  book.allow(4)
  book.avoid(5_000)
  expect owed(book).map(it => it.suggestion.amount else 0) == [4_000, 4_000]
}

test "only a received gift that nothing has answered is owed, soonest first" {
  book = ledger_of([
    received(mori, :funeral, 10_000, "2020-05-01"),
    received(mori, :wedding, 20_000),
    received(mori, :wedding, 30_000, adults: 1),
    received(mori, :school, 5_000),
    given(mori, :birth, 10_000),
    Gift { ..received(mori, :birth, 10_000), reply: :waived },
  ])
  expect owed(book).map(it => (it.gift.amount, "{it.due}"))
    == [(20_000, "2020-07-01"), (10_000, "2020-07-19")]
}

test "each occasion's return has its own time to be sent" {
  book = ledger_of(Occasion.all.map(occasion => received(mori, occasion, 10_000, "2020-06-01")))
  expect owed(book).map(it => "{it.gift.occasion.name} {it.due}") == [
    "wedding 2020-07-01", "birth 2020-07-01", "memorial 2020-07-01",
    "new_home 2020-07-31", "illness 2020-07-31", "funeral 2020-08-19",
  ]
}

test "a return settles one of two identical gifts, once, and can be taken back" {
  var book = ledger_of([received(mori, :birth, 10_000), received(mori, :birth, 10_000)])
  [first, second] = book.gifts.keys() else panic("there are two")
  expect book.settle(first, returned(5_000, "2020-05-31")) fails Refusal.before_the_gift
  book.settle(first, returned(5_000, "2020-06-01"))
  expect owed(book).map(it => it.id) == [second]
  expect book.settle(first, returned(5_000)) fails Refusal.already_returned
  book.reopen(first)
  expect owed(book).size == 2
}

test "a return that comes to us leaves us owing nothing" {
  var book = ledger_of([given(mori, :birth, 10_000)])
  book.settle(book.gifts.keys()[0], returned(5_000))
  expect owed(book).is_empty()
}

expect owed(ledger_of([received(mori, :birth, 10_000, "9999-12-31")])).size == 1
