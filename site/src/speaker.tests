import test_tabs { open_tab, wait }
import ./steps { add, detail, headline, open_and_plan, put_plan }

with test_tabs

test "the inscription follows the straw poll, a chosen word and its vote" {
  tab = open_tab("/?session=2")
  expect steps.inscription(tab) == "HERE THE LAW READS LEAD"
  tab.click("Why not just ask for GOLD?")
  wait(2s)
  expect steps.inscription(tab) == "HERE NOBODY WANTS GOLD"
  tab.click("LOAD")
  expect steps.inscription(tab) == "HERE THEY PONDER LOAD"
  tab.click("Call the vote")
  wait(500ms)
  expect steps.inscription(tab) == "HERE THE HOUSE DIVIDES"
  expect headline(tab) == "Division! Clear the field!"
}

test "the inscription follows a plan from its first word to its win" {
  tab = open_and_plan(2, "")
  expect steps.inscription(tab) == "HERE A SCHEME IS HATCHED"
  tab.click("LOAD")
  expect steps.chosen(tab) == "LOAD" and steps.inscription(tab) == "HERE A SCHEME IS HATCHED"
  tab.click("LOAD")
  add(tab, "GOAD GOLD")
  put_plan(tab)
  expect steps.inscription(tab) == "HERE ALL NINE ARE OUTWITTED"
  expect detail(tab) == "You’ve won! And every one of the nine liked LEAD better."
}
