import test_tabs { css, open_tab }
import ../rules/gifts { Gift }
import ./helpers {
  amount, aoki, begin_gift, birth, open_ledger_of, open_screen, related, sibling, whose,
}

with test_tabs

test "the first visit advises on a cousin's wedding, and follows who attends" {
  tab = open_tab("/")
  expect tab.is_visible("Their siblings: Daiki Mori and Emi Kondo")

  // His gift is worth 50,000 for two and his siblings' 70,000, and the 60,000 between has a six.
  expect amount(tab) == "¥70,000"
  tab.click("One adult fewer")
  expect amount(tab) == "¥50,000"
  tab.click("One adult fewer")
  expect amount(tab) == "¥20,000" and tab.is_disabled("One adult fewer")
}

test "a known name brings its relation, and an occasion with no meal ignores the guests" {
  tab = open_tab("/")
  tab.type(whose, "yuka sato")
  expect tab.value(related) == "friend"
  tab.click("Birth")
  expect amount(tab) == "¥5,000" and not tab.is_visible("One adult more")
}

test "a new family is advised by its relation, and then by its siblings" {
  tab = open_tab("/")
  tab.type(whose, "Rin Mori")
  tab.type(related, "Colleague")
  expect amount(tab) == "¥50,000"
  tab.type(related, "Cousin")
  tab.type(sibling, "Emi Kondo")
  expect amount(tab) == "¥70,000"
}

test "the precedents are listed, and the condolence gift is left out" {
  tab = open_tab("/")
  expect tab.texts(css(".reasons")) == [
    "What they gave you points to ¥50,000, and what you gave their siblings to ¥70,000. "
      + "Halfway is ¥60,000. You avoid 6, so ¥60,000 goes up to ¥70,000.",
  ]
  expect tab.texts(css(".from-them :is(.who, .worth, strong)"))
    == ["From Sota Mori", "Counts as ¥50,000 for 2 adults", "¥30,000"]
  expect tab.texts(css(".to-siblings :is(.who, .worth, strong)"))
    == ["To Emi Kondo", "Counts as ¥70,000 for 2 adults", "¥50,000", "To Daiki Mori", "¥70,000"]
  tab.click(css("summary", text: "1 gift left out, since only celebrations guide a celebration"))
  expect tab.texts(css(".left-out strong")) == ["¥10,000"]

  tab.click("Funeral")
  expect tab.texts(css(".from-them strong")) == ["¥10,000"]
  expect tab.count(css(".to-siblings li")) == 0
  expect tab.is_visible("4 gifts left out, since only condolences guide a condolence")
}

test "she can lean to either side, when there are two" {
  tab = open_tab("/")
  tab.click("Match their gift")
  expect amount(tab) == "¥50,000"
  tab.click("Match the siblings")
  expect amount(tab) == "¥70,000"
  tab.click("Funeral")
  expect amount(tab) == "¥10,000" and not tab.is_visible("Match the siblings")
}

test "the number line pins each side over its amount" {
  tab = open_tab("/")
  expect tab.texts(css(".number-line li")) == ["40,000", "50,000", "60,000", "70,000", "80,000"]
  expect tab.texts(css(".number-line .avoided")) == ["40,000", "60,000"]
  expect tab.texts(css(".number-line .chosen")) == ["70,000"]
  expect tab.texts(css(".pin")) == ["To repay ¥50,000", "To keep level ¥70,000"]
  expect tab.attribute(css(".theirs .pin"), "style") == "left: 30%;"
  expect tab.attribute(css(".ours .pin"), "style") == "left: 70%;"
}

test "the envelope is dressed for the occasion, and holds the amount" {
  tab = open_tab("/")
  expect tab.attribute(css(".envelope"), "aria-label")
    == "An envelope marked 寿, and inside it 金七萬円"
  expect tab.count(css(".note")) == 7 and tab.count(css(".noshi")) == 1
  expect tab.texts(css(".etiquette dd"))[0] == "7 × ¥10,000, crisp and new"
  tab.click("Funeral")
  expect tab.attribute(css(".envelope"), "aria-label")
    == "An envelope marked 御香典, and inside it 金壱萬円"
  expect tab.count(css(".note")) == 1 and tab.count(css(".noshi")) == 0
  expect tab.texts(css(".etiquette dd"))[1]
    == "Black and white, knotted for good, so it happens once"
}

test "a child's seat is counted apart from an adult's" {
  tab = open_tab("/")
  tab.type(whose, "Yuka Sato")
  tab.click("One adult fewer")
  tab.click("One child more")
  expect tab.texts(css(".worth")) == ["Counts as ¥35,000 for 1 adult and 1 child"]
}

test "with nothing closer, a gift from another colleague is shown as the precedent" {
  tab = open_screen("ledger")
  begin_gift(tab, "Kenji Abe", "Birth", "7000")
  tab.type(related, "Colleague")
  tab.type("Date", "2019-04-23")
  tab.click("Save")
  tab.click("Advice")
  tab.type(whose, "Mika Ueda")
  tab.type(related, "Colleague")
  tab.click("Birth")
  expect tab.texts(css(".with-others :is(.who, small, strong)"))
    == ["From Kenji Abe", "Birth, Apr 2019", "¥7,000"]
  expect amount(tab) == "¥7,000"
}

test "a figure that's worked out is shown to the nearest ¥100" {
  tab = open_tab("/")
  tab.type(whose, "Naoko Ishii")
  tab.click("Birth")
  expect tab.texts(css(".reasons")) == [
    "What they gave you points to ¥30,000, and what you gave them before to about ¥33,300. "
      + "Halfway is about ¥31,700. The nearest fitting amount is ¥30,000.",
  ]
  expect tab.texts(css(".to-siblings :is(.worth, strong)"))
    == ["Counts as about ¥33,300 at this occasion", "¥50,000"]
  expect tab.texts(css(".pin")) == ["To repay ¥30,000", "To keep level about ¥33,300"]
  expect amount(tab) == "¥30,000"
  expect not tab.screen().contains("33,333") and not tab.screen().contains("31,666")
  tab.click("Match the siblings")
  expect tab.has_text(css(".reasons"), "You chose to match about ¥33,300.")
}

test "a recorded amount is shown exactly, and nowhere but beside its gift" {
  (gave, exact, rough) =
    each((12_345, "12,345", "12,300"), (99_999_949, "99,999,949", "99,999,900"))
  tab = open_ledger_of([Gift { ..birth(aoki, "2027-01-05", :waived), amount: gave }])
  tab.click("Advice")
  tab.type(whose, "Aoki")
  tab.click("Birth")
  expect tab.texts(css(".from-them strong")) == ["¥{exact}"]
  expect tab.texts(css(".pin")) == ["To repay about ¥{rough}"]
  expect not tab.has_text(css(".reasons, .number-line"), exact)
}

test "a hospital stay gets the going rate, since no other kind of gift guides it" {
  tab = open_tab("/")
  tab.type(whose, "Daiki Mori")
  tab.click("Hospital stay")
  expect amount(tab) == "¥5,000"
  expect tab.texts(css(".reasons"))
    == ["Nothing in your ledger compares. The going rate is ¥5,000."]
  expect tab.texts(css(".etiquette dd")) == [
    "1 × ¥5,000, clean but not new",
    "Red and white, knotted for good, so it happens once",
    "omimai above the cord, and your name below it",
  ]
  expect tab.is_visible("5 gifts left out, since only get-well gifts guide a get-well gift")
}

test "the side that she matches outlasts another screen, but not a new envelope" {
  tab = open_tab("/")
  for button in ["Match their gift", "Ledger", "Advice"] { tab.click(button) }
  expect amount(tab) == "¥50,000"
  tab.click("Families")
  tab.click("Prepare an envelope for Sota Mori")
  expect amount(tab) == "¥70,000" and tab.attribute("Halfway", "aria-pressed") == "true"
}

test "README.md's example runs as it's shown" {
  tab = open_tab("/")
  expect tab.texts(css(".eyebrow, .amount, .reasons")) == [
    "Wedding · Sota Mori",
    "¥70,000",
    "What they gave you points to ¥50,000, and what you gave their siblings to ¥70,000. "
      + "Halfway is ¥60,000. You avoid 6, so ¥60,000 goes up to ¥70,000.",
  ]
  expect tab.texts(css(".owed .cost")) == ["¥5,000"]
  tab.type(whose, "Yuka Sato")
  tab.click("Birth")
  expect amount(tab) == "¥5,000" and tab.texts(css(".from-them strong")) == ["¥5,000"]
  tab.click("Record this gift")
  tab.click("Save")
  expect tab.texts(css("tbody tr:first-child td"))[..5]
    == ["2027-03-01", "Yuka Sato", "Birth", "Given", "¥5,000"]
}
