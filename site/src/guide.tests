import test_tabs { css, open_tab }
import ./steps { text_of }

with test_tabs

test "the guide's example adds up" {
  tab = open_tab("/")
  tab.click("How to play")
  expect text_of(tab, "figcaption")
    == "WORK scores 0 here, and CORK scores +4, so that’s an aye. WORD only ties at 0, so that’s a no."
  tab.click("Close")
  expect tab.count(css("dialog")) == 0
}

test "the guide explains planning" {
  tab = open_tab("/")
  tab.click("How to play")
  expect text_of(tab, "dialog p b") == "Plan ahead. Hint Put the plan"
  expect text_of(tab, "dialog p").contains("planning, it goes on from the plan’s last word")
  expect text_of(tab, "dialog p").contains("would be defeated, it names the first such step")
}
