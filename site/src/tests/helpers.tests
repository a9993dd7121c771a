import test_tabs { BrowserTab, css, in_row, open_tab }
import ../app
import ../rules/amounts { Yen }
import ../rules/backup
import ../rules/gifts { Direction, FamilyId, Gift, Reply, ReturnGift }
import ../rules/helpers { day, received }
import ../rules/ledger { Ledger }

// The labels of the fields that name a family.
pub const whose = "Whose occasion is it?"
pub const related = "How are they related to you?"
pub const sibling = "Their brother or sister"

pub const changed_elsewhere =
  "Another tab has changed this since you opened it. Cancel, and look again."

pub const has_return =
  "This gift has a return. To change its direction, cancel and take the return back first."

pub fn open_screen(name: Str) -> BrowserTab { open_tab("/?screen={name}") }

pub fn amount(tab: BrowserTab) -> Text { tab.texts(css(".amount")).join(" ") }

pub fn totals(tab: BrowserTab) -> List<Text> { tab.texts(css(".stats dd")) }

// The direction, amount and return of a family's one gift.
pub fn row_of(tab: BrowserTab, name: Str) -> List<Text> {
  tab.texts(in_row(name, css(".direction, strong, .reply")))
}

// Fills in the form for a received gift, and leaves it open.
pub fn begin_gift(tab: BrowserTab, from: Str, occasion: Str, sum: Str) {
  tab.click("Record a gift")
  tab.type("From", from)
  tab.type("Occasion", occasion)
  tab.type("Amount", sum)
}

pub fn add_friend(tab: BrowserTab, name: Str) {
  tab.click("Families")
  tab.click("Add a family")
  tab.type("Name", name)
  tab.type(related, "Friend")
  tab.click("Save")
}

pub fn rename(tab: BrowserTab, from: Str, to: Str) {
  tab.click("Families")
  tab.click("Edit {from}")
  tab.type("Name", to)
  tab.click("Save")
}

// What has been received from the family, and given to it.
pub fn exchanged(tab: BrowserTab, name: Str) -> List<Text> {
  tab.click("Families")
  tab.texts(css("article:has([aria-label='Edit {name}']) b"))
}

pub const aoki = FamilyId(1)
pub const baba = FamilyId(2)
pub const chiba = FamilyId(3)

// ¥10,000 for a birth, between the household and a friend.
pub fn birth(
  friend: FamilyId,
  date: Str,
  reply: Reply = :open,
  direction: Direction = :received,
) -> Gift {
  Gift { ..received(friend, :birth, 10_000, date, relation: :friend), direction, reply }
}

pub fn returned(cost: Yen, date: Str) -> Reply {
  :returned(ReturnGift { date: day(date), amount: cost })
}

// The backup of a household that has three friends, and just these gifts.
pub fn backup_of(entries: [Gift]) -> Text {
  var book = Ledger()
  for name in ["Aoki", "Baba", "Chiba"] { _ = book.add_family(name, :friend) }
  for gift in entries { book.record(gift) }
  backup.write(book)
}

pub fn open_ledger_of(entries: [Gift]) -> BrowserTab { open_saved(backup_of(entries)) }

pub fn open_saved(book: Str) -> BrowserTab {
  tab = open_screen("ledger")
  tab.store(:unsent, "envelope-ledger", `{"is_sample":false,"book":` + book + `}`)
  tab.reload()
  tab
}

// Goes to the returns, and reads who is owed, by when, how much and why.
pub fn debts(tab: BrowserTab) -> List<Text> {
  tab.click("Returns")
  tab.texts(css(".owed > div > h2, .due small, .cost, .basis"))
}

pub const list_a = """
  Date,Family,Relation,Direction,Occasion,Amount,Adults,Children,Return,Return date,Note
  2015/6/7,山田 太郎,Friend,Received,Wedding,3万,,,,,Our wedding
  2018年4月2日,山田太郎,,received,Birth,"¥10,000",,,3000,2018-05-01,"Hana, our first"
  2019-09-14,Baba,Cousin,Given,Funeral,10000,,,5000,,
  2020-01-20,Chiba,Neighbor,Received,Funeral,5千円,,,,,
  2027-02-10,Baba,,Received,Birth,10000,,,,,
  """

// A ledger with no families either.
pub fn open_empty_ledger() -> BrowserTab { open_saved(backup.write(Ledger())) }

// Leaves the dialog open.
pub fn preview_list(tab: BrowserTab, list: Str) {
  tab.click("Bring in a list")
  tab.paste("Your rows", list)
}

pub fn bring_in(tab: BrowserTab, list: Str) {
  preview_list(tab, list)
  tab.click("Bring it in")
}

// How many gifts are new, how many of them are owed a return, and how many are already there.
pub fn preview_counts(tab: BrowserTab) -> List<Text> { tab.texts(css(".preview .stats dd")) }

// Picks a file in Settings, and leaves the page's question or refusal showing.
pub fn choose_backup(tab: BrowserTab, file: Str, name: Str = "backup.json") {
  tab.add_file(name, "application/json", file.bytes)
  tab.type(css("input[type=file]"), name)
}

pub fn restore(tab: BrowserTab, file: Str) {
  tab.click("Settings")
  choose_backup(tab, file)
  tab.click("Restore")
}
