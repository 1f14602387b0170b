import test_tabs { BrowserTab, css, open_tab }
import ./steps { add, text_of }

with test_tabs

fn letters_with_no_words(tab: BrowserTab) -> List<Int> {
  [1, 2, 3, 4].filter(letter => tab.has_text(css("[aria-label='Letter {letter}']"), "no words"))
}

test "the desk says which letters have no words, and what a second press does" {
  tab = open_tab("/")
  expect letters_with_no_words(tab) == [2, 3]
  expect text_of(tab, ".legend").ends_with("again to call the vote.")
  tab.click("Plan")
  add(tab, "CORK")
  expect letters_with_no_words(tab) == [2]
  expect text_of(tab, ".legend").ends_with("again to add it to the plan.")
}
