// Tests of Hint while planning.
import test_tabs { BrowserTab, css, open_tab, wait }
import ./steps {
  add, allowance, awards, chosen, detail, headline, is_planning, minutes, open_and_plan, plan,
  put_plan, strike_after, text_of, vote_by_hand, work_to_play,
}

with test_tabs

// Takes a hint for each word in turn, and adds it to the plan.
fn add_hints(tab: BrowserTab, expected: Str) {
  for word in expected.words() {
    tab.click("Hint")
    expect chosen(tab) == word
    tab.click("Add to the plan")
  }
}

test "a hint weighs the word after the plan's last, and pressing it again adds nothing" {
  tab = open_and_plan(1, "CORK COOK")
  tab.click("LOOK")
  tab.click("Hint")
  tab.click("Hint")
  wait(5s)
  expect is_planning(tab) and chosen(tab) == "COOP" and plan(tab) == "CORK COOK"
  expect text_of(tab, ".aim") == "The law reads WORK. You want PLAY."
  expect allowance(tab) == "10 motions left" and minutes(tab) == ""
  tab.click("COOP")
  expect plan(tab) == "CORK COOK COOP"
}

test "a hint shows just what a first press on its word would" {
  (tab, by_hand) = (open_and_plan(1, "CORK COOK"), open_tab("/?session=1", browser: "phone"))
  tab.click("Hint")
  by_hand.click("Plan")
  add(by_hand, "CORK COOK")
  by_hand.click("COOP")
  expect headline(tab) == "Plan COOP after COOK?" and tab.screen() == by_hand.screen()
}

test "a plan that's built from hints wins in the fewest motions, but not unaided" {
  tab = open_and_plan(5, "")
  add_hints(tab, "DATE DOTE DOVE LOVE")
  expect plan(tab) == "DATE DOTE DOVE LOVE" and tab.is_disabled("Hint")
  put_plan(tab)
  expect allowance(tab) == "3 motions left" and awards(tab) == "Enacted Swift Not unaided"
}

test "hints finish a plan that has only just enough motions" {
  tab = open_and_plan(3, "MILE WILE WILD")
  add_hints(tab, "WIND WINK WINE")
  put_plan(tab)
  expect allowance(tab) == "0 motions left" and awards(tab) == "Enacted Not swift Not unaided"
}

test "a reload forgets the hinted word, but not the help" {
  tab = open_tab("/?session=2")
  vote_by_hand(tab, "DEAD")
  expect headline(tab).starts_with("Defeated, 4–5.")
  tab.click("Plan")
  add(tab, "LOAD")
  tab.click("Hint")
  expect chosen(tab) == "GOAD"
  tab.reload()
  expect not is_planning(tab) and plan(tab) == "LOAD" and chosen(tab) == ""
  tab.click("Plan")
  add(tab, "GOAD GOLD")
  put_plan(tab)
  expect allowance(tab) == "2 motions left" and awards(tab) == "Enacted Not swift Not unaided"
}

test "with an empty plan, a tie is settled as it is with planning off" {
  tab = open_tab("/?session=3")
  tab.click("Hint")
  word = chosen(tab)
  expect ["MINK", "MILE"].has(word)
  tab.click("Plan")
  expect chosen(tab) == ""
  tab.click("Hint")
  expect chosen(tab) == word and is_planning(tab) and plan(tab) == ""
}

test "once planning is off, a hint advises on the law again" {
  tab = open_and_plan(4, "CORD CARD")
  tab.click("Hint")
  expect chosen(tab) == "WARD"
  tab.click("Plan")
  tab.click("Hint")
  expect headline(tab) == "Shall COLD become CORD?" and plan(tab) == "CORD CARD"
}

test "a hint says when there's no way on, and that's help too" {
  tab = open_and_plan(5, "HAVE")
  tab.click("CAVE")
  tab.click("Hint")
  expect headline(tab) == "This plan can’t win by going on from HAVE."
  expect detail(tab).starts_with("Press an earlier word in the plan")
  expect is_planning(tab) and plan(tab) == "HAVE" and chosen(tab) == ""
  expect tab.is_disabled("Add to the plan")
  strike_after(tab, "HATE")
  expect headline(tab).starts_with("This is only a plan.")
  add(tab, "DATE DOTE DOVE LOVE")
  put_plan(tab)
  expect awards(tab) == "Enacted Swift Not unaided"
}

test "a hint names a planned step that would be defeated, and that's help too" {
  tab = open_and_plan(1, "PORK")
  tab.click("PARK")
  tab.click("Hint")
  expect is_planning(tab) and chosen(tab) == "" and tab.is_disabled("Add to the plan")
  expect headline(tab) == "PORK would be defeated."
  expect detail(tab) == "Strike it, by pressing the word before it in the plan."
  expect plan(tab) == "PORK" and allowance(tab) == "10 motions left" and minutes(tab) == ""
  strike_after(tab, "WORK")
  add(tab, work_to_play)
  put_plan(tab)
  expect allowance(tab) == "3 motions left" and awards(tab) == "Enacted Swift Not unaided"
}

// The three steps would get 5, 4 and 2 ayes.
test "a hint names the first step that would be defeated, and goes on once that's struck" {
  tab = open_and_plan(2, "LOAD ROAD GOAD")
  tab.click("Hint")
  expect headline(tab) == "ROAD would be defeated." and chosen(tab) == ""
  strike_after(tab, "LOAD")
  tab.click("Hint")
  expect chosen(tab) == "GOAD"
}

test "a hint names a step that would be defeated even if there's no way on from it" {
  tab = open_and_plan(5, "HAZE")
  tab.click("Hint")
  expect headline(tab) == "HAZE would be defeated."
}

test "Hint can't be pressed when the plan takes every motion, but can with planning off" {
  tab = open_and_plan(2, "LOAD ROAD TOAD GOAD GOAL")
  expect tab.is_enabled("Hint")
  add(tab, "GOAT")
  expect tab.is_disabled("Hint")
  tab.click("Plan")
  expect tab.is_enabled("Hint")
}

test "when the goal is out of the law's reach, a hint says what to take back" {
  tab = open_tab("/?session=5")
  vote_by_hand(tab, "HAVE")
  tab.click("Plan")
  expect tab.is_disabled("Hint")
  add(tab, "HIVE HIRE")
  tab.click("Hint")
  expect headline(tab) == "HIVE would be defeated."

  // Nothing carries against HAVE, but WOOL would against WOOD.
  tab.visit("/?session=4")
  vote_by_hand(tab, "CORD WORD WOOD")
  tab.click("Plan")
  add(tab, "WOOL")
  tab.click("Hint")
  expect detail(tab) == "WARM is now out of reach. Take back 1 motion, or start again."
}

test "a hint lapses if another tab has changed the plan, and this one hasn't heard yet" {
  tab = open_and_plan(4, "CORD")
  tab.store(:local, "session-4", `{"planned":["CORD","CARD"]}`, is_heard: false)
  tab.click("Hint")
  expect is_planning(tab) and plan(tab) == "CORD CARD" and chosen(tab) == ""
  tab.click("Hint")
  expect chosen(tab) == "WARD"
}
