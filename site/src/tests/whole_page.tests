import test_tabs { css, open_tab, wait }
import ../rules/gifts { Gift }
import ./helpers { aoki, birth, list_a, open_ledger_of, open_screen, whose }

with test_tabs

test "every screen fits a phone" {
  set_time_limit(120s)
  tab = open_tab("/")
  tab.resize(360, 740)
  expect tab.texts(css(".glance")) == ["¥70,000"]
  for screen in ["Advice", "Returns", "Ledger", "Families", "Settings"] {
    tab.click(screen)
    expect not tab.overflows_horizontally(css("html"))
  }
}

test "a rounded figure at either end of the number line fits a phone" {
  set_time_limit(120s)
  (theirs, ours) = each((10_001, 133_333), (133_333, 10_001))
  tab = open_ledger_of([
    Gift { ..birth(aoki, "2027-01-05", :waived), amount: theirs },
    Gift { ..birth(aoki, "2026-01-05", direction: :given), amount: ours },
  ])
  tab.resize(360, 740)
  tab.click("Advice")
  tab.type(whose, "Aoki")
  tab.click("Birth")
  wait(1s)
  pins = tab.bounding_boxes(css(".pin"))
  expect pins.size == 2 and pins.all(pin => pin.x >= 0.0 and pin.x + pin.width <= 360.0)
}

test "the choice of which side to match stays inside its card on a phone" {
  set_time_limit(120s)
  tab = open_tab("/")
  tab.resize(each(360, 320), 740)
  card = tab.bounding_box(css("[aria-label=Precedents]"))
  buttons = tab.bounding_boxes(css(".segmented button"))
  expect buttons.size == 3
  expect buttons.all(it => it.x > card.x and it.x + it.width < card.x + card.width)
  expect not tab.overflows_horizontally(css(".segmented"))
}

test "the dialog for a list fits a phone, and keeps its buttons in sight" {
  set_time_limit(120s)
  tab = open_screen("ledger")
  tab.resize(360, 740)
  tab.click("Bring in a list")
  for pasted in ["", "{list_a}\n{"9".repeat(80)},{"W".repeat(80)},,,Birthday"] {
    tab.paste("Your rows", pasted)
    for box in tab.bounding_boxes(css("dialog[open], dialog footer > button")) {
      expect box.x >= 0.0 and box.x + box.width <= 360.0 and box.y + box.height <= 740.0
    }

    expect not tab.overflows_horizontally(css("dialog[open]"))
  }

  cards = tab.bounding_boxes(css(".preview tbody td"))
  expect cards.size > 6 and cards.all(it => it.x + it.width <= 360.0)
}

test "the bar fits a tablet" {
  set_time_limit(120s)
  tab = open_tab("/")
  for width in [641, 700, 769, 780, 1_024] {
    tab.resize(width, 900)
    expect not tab.overflows_horizontally(css("html"))
    expect not tab.overflows_horizontally(css(".shell > header"))
  }
}

test "clicking and typing at random breaks nothing" {
  set_time_limit(300s)
  open_screen(each("advice", "returns", "ledger", "families", "settings")).run_random_steps(40)
}

test "the page works at another path, and shows the advice for a screen that it doesn't have" {
  tab = open_tab("/index.html?screen=nonsense")
  tab.click("Birth")
  tab.click("Returns")
  expect tab.address() == "/index.html?screen=returns"
  tab.click("Advice")
  expect tab.texts(css(".eyebrow")) == ["Birth · Sota Mori"]
}

test "nothing is explained by a title, which only a mouse can bring up" {
  tab = open_screen(each("advice", "returns", "ledger", "families", "settings"))
  expect tab.count(css("body [title]")) == 0
}
