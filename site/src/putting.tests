// Tests of "Put the plan".
import test_tabs { BrowserTab, css, open_tab, wait }
import ./steps {
  add, allowance, awards, detail, headline, is_planning, law, minutes, open_and_plan, plan,
  put_plan, strike_after, text_of, vote_by_hand, work_to_play,
}

with test_tabs

test "a plan that wins leaves the same game as calling its votes one by one" {
  set_time_limit(120s)
  tab = open_and_plan(1, work_to_play)
  put_plan(tab)
  expect minutes(tab) == work_to_play.words().list().map(word => "{word} carried 5–4").join(" ")
  expect allowance(tab) == "3 motions left" and awards(tab) == "Enacted Swift Unaided"
  expect tab.is_focused(css(".speaker"))
  by_hand = open_tab("/?session=1", browser: "phone")
  vote_by_hand(by_hand, work_to_play)
  expect tab.screen() == by_hand.screen()
  expect tab.stored(:local, "session-1") == by_hand.stored(:local, "session-1")
}

test "each vote has its gallop and its count, and only Stop and Start again can interrupt" {
  tab = open_and_plan(1, "CORK PORK")
  tab.click("FORK")
  tab.press_in("Put the plan", "enter")
  wait(500ms)
  expect not is_planning(tab) and tab.is_focused("Stop") and tab.count(css(".galloping")) == 9
  expect law(tab) == "WORK" and plan(tab) == "CORK PORK" and minutes(tab) == ""
  expect text_of(tab, "main button:enabled") == "Stop Start again"
  wait(1500ms)
  expect headline(tab) == "Carried, 5–4. The law now reads CORK."
  expect detail(tab) == "The plan goes on with PORK." and plan(tab) == "PORK"
  expect text_of(tab, "main button:enabled") == "Stop Start again" and tab.is_focused("Stop")
  wait(1s)
  expect detail(tab).starts_with("Those for PORK") and tab.count(css(".galloping")) > 0
  wait(1500ms)
  expect law(tab) == "PORK" and detail(tab) == "Choose your next word."
  expect not tab.is_visible("Stop") and tab.is_focused(css(".desk"))
}

test "an empty plan can't be put" { expect open_and_plan(1, "").is_disabled("Put the plan") }

test "a plan stops at a defeat, and that step can't be planned again" {
  tab = open_and_plan(1, "CORK COOK LOOK LOOP")
  put_plan(tab)
  expect minutes(tab) == "CORK carried 5–4 COOK carried 5–4 LOOK defeated 3–6"
  expect law(tab) == "COOK" and allowance(tab) == "7 motions left" and plan(tab) == ""
  tab.click("Plan")
  expect tab.is_disabled("LOOK")
  add(tab, "BOOK LOOK")
  expect plan(tab) == "BOOK LOOK"
}

test "a plan stops when the goal is out of reach, and taking back restores its words" {
  tab = open_and_plan(4, "CORD WORD WOOD WOOL")
  put_plan(tab)
  expect headline(tab) == "Carried, 6–3. The law now reads WOOD."
  expect detail(tab).starts_with("WARM is now out of reach.")
  expect allowance(tab) == "4 motions left" and plan(tab) == "WOOL"
  tab.click("Take back")
  expect law(tab) == "WORD" and plan(tab) == "WOOD WOOL"
  strike_after(tab, "WORD")
  tab.click("Plan")
  add(tab, "LORD CORD CARD")
  tab.click("Take back")
  expect text_of(tab, ".aim") == "The law reads CORD. You want WARM." and is_planning(tab)
  expect allowance(tab) == "6 motions left" and plan(tab) == "WORD LORD"
}

type Interruption = stop | reload | another_session | another_tab | page_put_away | plan_elsewhere

fn interrupt(tab: BrowserTab, interruption: Interruption) {
  match interruption {
    :stop => tab.click("Stop")
    :reload => tab.reload()
    :another_session => {
      tab.click("Sessions")
      tab.click(css(".bill:last-child"))
      wait(1m)
      tab.back()
    }
    :another_tab => {
      tab.hide()
      wait(1m)
      tab.show()
    }
    :page_put_away => tab.fire_event(css("body"), "pagehide")
    :plan_elsewhere =>
      tab.store(:local, "session-4", `{"proposals":["CORD","WORD"],"planned":["WARD","WARM"]}`)
  }
}

// The riders gallop for WORD at the first time, and rest after it at the second.
test "once the player stops or leaves, the vote in hand counts and no more are called" {
  set_time_limit(120s)
  tab = open_and_plan(4, "CORD WORD WARD WARM")
  tab.click("Put the plan")
  wait(each(3s, 4500ms))
  interrupt(tab, each(Interruption.all))
  wait(1m)
  expect law(tab) == "WORD" and allowance(tab) == "5 motions left" and plan(tab) == "WARD WARM"
  tab.visit("/?session=5")
  expect plan(tab) == ""
  tab.visit("/?session=4")
  put_plan(tab)
  expect awards(tab) == "Enacted Swift Unaided"
}

test "after Stop, the riders finish their gallop, and the plan can be put again" {
  tab = open_and_plan(4, "CORD WORD WARD WARM")
  tab.double_click("Put the plan")
  wait(500ms)
  tab.double_click("Stop")
  expect law(tab) == "COLD" and tab.count(css(".galloping")) > 0 and tab.is_disabled("Put the plan")
  wait(1200ms)
  put_plan(tab)
  expect law(tab) == "WARM" and allowance(tab) == "3 motions left"
}

test "starting again calls off a plan that's being put" {
  tab = open_and_plan(4, "CORD WORD WARD WARM")
  tab.click("Put the plan")
  wait(each(500ms, 2s, 3s))
  tab.click("Start again")
  wait(1m)
  expect law(tab) == "COLD" and allowance(tab) == "7 motions left" and plan(tab) == ""
}

test "when two tabs put a plan at once, each vote is called only once" {
  (first, second) = (open_and_plan(4, "CORD WORD WARD"), open_tab("/?session=4"))
  first.click("Put the plan")
  wait(each(0ms, 500ms, 2s))
  put_plan(second)
  for tab in [first, second] {
    expect text_of(tab, ".entry b") == "CORD WORD WARD" and not tab.is_visible("Stop")
  }
}

test "a plan isn't put if another tab has changed the law, and this one hasn't heard yet" {
  tab = open_and_plan(4, "CORD WORD")
  tab.store(
    :local,
    "session-4",
    `{"proposals":["CORD","WORD"],"planned":["WARD"]}`,
    is_heard: false,
  )
  put_plan(tab)
  expect law(tab) == "WORD" and allowance(tab) == "5 motions left" and plan(tab) == "WARD"
}

test "a plan can be made and put when nothing can be saved" {
  tab = open_and_plan(2, "")
  tab.set_storage_full(true)
  add(tab, "LOAD GOAD GOLD")
  put_plan(tab)
  expect law(tab) == "GOLD"
}
