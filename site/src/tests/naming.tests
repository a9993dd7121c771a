// The name, the relation and the sibling, which the question and the form for a gift share.
import test_tabs { BrowserTab, css, open_tab }
import ./helpers { amount, open_screen }

with test_tabs

const whose = "Whose occasion is it?"
const related = "How are they related to you?"
const sibling = "Their brother or sister"

test "a new name that begins with a known one keeps its own relation and sibling" {
  set_time_limit(120s)
  tab = open_tab("/")
  tab.type(whose, "Yuka")
  tab.type(sibling, "Emi Kondo")
  for name in ["Yuka Sato", "Yuka Satom", "Yuka Satomi"] { tab.type(whose, name) }
  expect tab.value(related) == "cousin" and amount(tab) == "¥70,000"
}
