// The box that keeps a wedding's notes odd.
import test_tabs { BrowserTab, css, open_tab }
import ./helpers { amount, bring_in, debts, open_empty_ledger, whose }

with test_tabs

const box = "Keep the notes odd"

// The sample's first question, about Sota Mori's wedding, with no seats.
fn open_staying_away() -> BrowserTab {
  tab = open_tab("/")
  tab.click("One adult fewer")
  tab.click("One adult fewer")
  tab
}

fn open_advice_on(rows: Str) -> BrowserTab {
  tab = open_empty_ledger()
  bring_in(tab, "Date,Family,Relation,Direction,Occasion,Amount,Adults\n{rows}")
  tab.click("Advice")
  tab
}

fn amount_for(tab: BrowserTab, name: Str) -> Text {
  tab.type(whose, name)
  amount(tab)
}

fn reasons(tab: BrowserTab) -> Text { tab.texts(css(".reasons")).join(" ") }

test "ticking the box adds a note wherever the amount shows, and unticking it puts all back" {
  tab = open_staying_away()
  expect amount(tab) == "¥20,000" and not tab.is_checked(box)
  unticked = tab.screen()
  evidence = tab.texts(css(".sides, .pin, .owed"))

  tab.click(box)
  expect amount(tab) == "¥30,000"
  expect tab.texts(css(".etiquette dd"))[0] == "3 × ¥10,000, crisp and new"
  expect tab.count(css(".note")) == 3
  expect tab.attribute(css(".envelope"), "aria-label")
    == "An envelope marked 寿, and inside it 金参萬円"
  expect reasons(tab)
    == "What they gave you points to ¥10,000, and what you gave their siblings to ¥30,000. "
      + "Halfway is ¥20,000. ¥20,000 would split in two, so it goes up to ¥30,000."
  expect tab.texts(css(".number-line li"))
    == ["9,000", "10,000", "15,000", "20,000", "30,000", "40,000"]
  expect tab.texts(css(".number-line .chosen")) == ["30,000"]
  expect tab.texts(css(".sides, .pin, .owed")) == evidence

  tab.click(box)
  expect tab.screen() == unticked and tab.count(css(".note")) == 2
  expect tab.texts(css(".number-line .chosen")) == ["20,000"]
}

test "an amount whose notes are odd already stays, and nothing is said of them" {
  tab = open_tab("/")
  for (button, advised) in [(box, "¥70,000"), ("One adult fewer", "¥50,000")] {
    tab.click(button)
    expect amount(tab) == advised and reasons(tab).ends_with("000 goes up to {advised}.")
  }

  tab.click("One adult fewer")
  for (button, advised) in [("Match their gift", "¥10,000"), ("Match the siblings", "¥30,000")] {
    tab.click(button)
    expect amount(tab) == advised and reasons(tab).ends_with("You chose to match {advised}.")
  }
}

test "the box outlasts another occasion and another screen, but isn't saved" {
  tab = open_staying_away()
  owed = debts(tab)
  tab.click("Advice")
  tab.click(box)
  tab.click("Birth")
  expect not tab.is_visible(box)
  expect debts(tab) == owed
  tab.click("Advice")
  tab.click("Memorial service")
  expect not tab.is_visible(box)
  tab.click("Wedding")
  expect tab.is_checked(box) and amount(tab) == "¥30,000" and tab.is_disabled("Undo")
  tab.reload()
  expect not tab.is_checked(box)
}

test "the form opens with the added note, and records what she really gave" {
  tab = open_staying_away()
  tab.click(box)
  tab.click("Record this gift")
  expect tab.value("Amount") == "30,000"
  tab.type("Amount", "20,000")
  tab.click("Save")
  expect tab.texts(css("tbody tr:first-child td"))[..5]
    == ["2027-03-01", "Sota Mori", "Wedding", "Given", "¥20,000"]
  tab.click("Advice")
  expect tab.is_checked(box)
}

test "large amounts, mixed notes and other occasions stay as they are" {
  set_time_limit(120s)
  tab = open_advice_on("""
    2020-05-10,Aoki,Friend,Received,Wedding,100000,2
    2020-05-10,Baba,Friend,Received,Wedding,120000,2
    2020-05-10,Chiba,Friend,Received,Wedding,22000,1
    2020-05-10,Doi,Friend,Received,Wedding,20000,1
    2022-08-01,Doi,,Received,Birth,20000,
    2023-11-20,Doi,,Received,Funeral,20000,
    """)
  tab.click(box)
  expect amount_for(tab, "Aoki") == "¥100,000"
  expect amount_for(tab, "Baba") == "¥120,000"
  tab.click("One adult fewer")
  expect amount_for(tab, "Chiba") == "¥22,000"
  expect amount_for(tab, "Doi") == "¥30,000"
  expect tab.texts(css(".from-them :is(.worth, strong), .pin")) == ["To repay ¥20,000", "¥20,000"]
  for occasion in ["Birth", "Funeral"] {
    tab.click(occasion)
    expect amount(tab) == "¥20,000"
  }
}

test "the going rate gets a note too" {
  tab = open_empty_ledger()
  tab.click("Settings")
  for number in [4, 6, 9] { tab.click("Stop avoiding {number}") }
  tab.click("Advice")
  for button in ["One adult fewer", "One child more", "One child more"] { tab.click(button) }
  expect amount_for(tab, "Endo") == "¥40,000"
  tab.click("One adult more")
  expect amount(tab) == "¥60,000"
  tab.click(box)
  expect amount(tab) == "¥70,000"
  tab.click("One adult fewer")
  expect amount(tab) == "¥50,000"
}

test "¥80,000 stays for as long as she avoids 9" {
  set_time_limit(120s)
  tab = open_advice_on("2020-05-10,Aoki,Friend,Received,Wedding,80000,2")
  tab.click(box)
  expect amount_for(tab, "Aoki") == "¥80,000"
  expect reasons(tab).ends_with("since one more would make ¥90,000, and you avoid 9.")
  expect tab.texts(css(".number-line .chosen")) == ["80,000"]
  for button in ["Settings", "Stop avoiding 9", "Advice"] { tab.click(button) }
  expect amount(tab) == "¥90,000"
}

test "on a phone the box fits, and the figure above the question has the added note" {
  set_time_limit(120s)
  tab = open_staying_away()
  tab.resize(360, 740)
  tab.click(box)
  expect tab.texts(css(".glance")) == ["¥30,000"]
  card = tab.bounding_box(css(".question"))
  label = tab.bounding_box(css("label", text: box))
  expect label.x > card.x and label.x + label.width < card.x + card.width
  expect not tab.overflows_horizontally(css("html"))
}

test "a long number line marks the amount passed over, the even one and the chosen one" {
  set_time_limit(120s)
  tab = open_advice_on("""
    2020-05-10,Aoki,Friend,Received,Wedding,3000,0
    2021-05-10,Aoki,,Given,Wedding,24000,0
    2022-05-10,Aoki,,Given,Wedding,66000,0
    """)
  for button in ["One adult fewer", "One adult fewer", box] { tab.click(button) }
  expect amount_for(tab, "Aoki") == "¥30,000"
  expect tab.texts(css(".number-line li"))
    == ["2,000", "6,000", "10,000", "20,000", "24,000", "30,000", "40,000", "50,000"]
  expect tab.texts(css(".number-line .chosen")) == ["30,000"]
}
