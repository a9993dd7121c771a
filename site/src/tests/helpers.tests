import test_tabs { BrowserTab, css, open_tab }
import ../app

pub fn open_screen(name: Str) -> BrowserTab { open_tab("/?screen={name}") }

pub fn amount(tab: BrowserTab) -> Text { tab.texts(css(".amount")).join(" ") }

pub fn totals(tab: BrowserTab) -> List<Text> { tab.texts(css(".stats dd")) }

// Fills in the form for a received gift, and leaves it open.
pub fn begin_gift(tab: BrowserTab, from: Str, occasion: Str, sum: Str) {
  tab.click("Record a gift")
  tab.type("From", from)
  tab.type("Occasion", occasion)
  tab.type("Amount", sum)
}
