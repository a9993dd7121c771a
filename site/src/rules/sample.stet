// A made-up household for the first visit. Its dates count back from today, so that there are
// always a few returns coming due.
import time { Date }
import ./amounts { Yen }
import ./customs { Guests, Occasion, Party }
import ./gifts { Direction, FamilyId, Gift, Reply, ReturnGift }
import ./ledger { Ledger }

// This cousin's wedding is the first question that the page answers.
pub const bridegroom = "Sota Mori"

data Event { occasion: Occasion, direction: Direction, date: Date, note: Text }

pub fn household(today: Date) -> Ledger {
  fill(today) catch _ { panic("the sample breaks one of the ledger's rules") }
}

fn fill(today: Date) -> Ledger {
  var book = Ledger()
  daiki = book.add_family("Daiki Mori", :cousin)
  emi = book.add_family("Emi Kondo", :cousin, sibling: daiki)
  sota = book.add_family(bridegroom, :cousin, sibling: daiki)
  naoko = book.add_family("Naoko Ishii", :sibling)
  takumi = book.add_family("Takumi Hayashi", :sibling, sibling: naoko)
  fumiko = book.add_family("Aunt Fumiko", :aunt)
  yuka = book.add_family("Yuka Sato", :friend)
  ono = book.add_family("Mr. and Mrs. Ono", :neighbor)

  wedding = ours(:wedding, today, 3_400, "Our wedding")
  enter(edit book, wedding, daiki, 50_000, adults: 1)
  enter(edit book, wedding, sota, 30_000, adults: 1)
  enter(edit book, wedding, naoko, 100_000, adults: 2)
  enter(edit book, wedding, fumiko, 100_000, adults: 2)
  enter(edit book, wedding, yuka, 30_000, adults: 1)

  first_child = ours(:birth, today, 2_560, "Hana's birth")
  enter(edit book, first_child, naoko, 30_000, reply: sent(first_child, 10_000, "Gift catalog"))
  enter(edit book, first_child, emi, 10_000, reply: sent(first_child, 5_000, "Imabari towels"))
  enter(edit book, first_child, yuka, 5_000, reply: sent(first_child, 2_500, "Baumkuchen"))

  enter(edit book, theirs(:wedding, today, 2_100, "In Kanazawa"), daiki, 70_000, adults: 2)
  enter(edit book, theirs(:wedding, today, 1_150, "I went alone"), emi, 50_000, adults: 1)
  enter(edit book, theirs(:new_home, today, 930, ""), naoko, 50_000)
  enter(edit book, theirs(:funeral, today, 700, "Mrs. Ono's mother"), ono, 5_000)

  nephew = theirs(:birth, today, 480, "Their son Ren")
  enter(edit book, nephew, daiki, 10_000, reply: sent(nephew, 5_000, "Castella"))
  enter(edit book, ours(:school, today, 280, "Hana's first day"), fumiko, 10_000)

  funeral = ours(:funeral, today, 58, "Father-in-law's funeral")
  enter(edit book, funeral, sota, 10_000)
  enter(edit book, funeral, ono, 5_000, reply: sent(funeral, 2_000, "Green tea"))

  second_child = ours(:birth, today, 33, "Haruto's birth")
  enter(edit book, second_child, takumi, 20_000)
  enter(edit book, ours(:birth, today, 24, second_child.note), daiki, 10_000)
  book
}

fn ours(occasion: Occasion, today: Date, days_ago: Int, note: Str) -> Event {
  Event { occasion, direction: :received, date: today.plus_days(-days_ago) else today, note }
}

fn theirs(occasion: Occasion, today: Date, days_ago: Int, note: Str) -> Event {
  Event { ..ours(occasion, today, days_ago, note), direction: :given }
}

fn sent(event: Event, amount: Yen, item: Str) -> Reply {
  days = if event.occasion == :funeral { 52 } else { 26 }
  :returned(ReturnGift { date: event.date.plus_days(days) else event.date, amount, item })
}

fn enter(
  edit book: Ledger,
  event: Event,
  family: FamilyId,
  amount: Yen,
  adults: Guests = 0,
  reply: Reply = :open,
) {
  Event { occasion, direction, date, note } = event
  relation = book.family(family).relation
  party = Party { adults }
  book.record(Gift { family, relation, direction, occasion, date, amount, party, note, reply })
}
