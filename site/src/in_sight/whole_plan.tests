// The plan comes into sight when it's finished, at a dead end, and when Hint has no word for it.
import test_tabs { css }
import ../steps { add, text_of, work_to_play }
import ./screen { Screen, open_screen }

with test_tabs

// Plans `planned` in session 5, and then adds `last` from the end of the page.
fn add_out_of_sight_of_the_plan(planned: Str, last: Str) -> Screen {
  window = open_screen(1280, 480, 5)
  window.tab.click("Plan")
  add(window.tab, planned)
  window.tab.click(last)
  window.scroll_to(2000.0)
  expect not window.shows_paper(css(".slate li"))
  _ = window.press("Add to the plan")
  window
}

test "a finished plan comes into sight on a phone, and so does Stop once it's put" {
  phone = open_screen(390, 700, 1)
  phone.tab.click("Plan")
  add(phone.tab, work_to_play)
  expect phone.shows_paper(css(".slate button"))
  phone.tab.click("Put the plan")
  expect phone.shows("Stop", ".tapestry") and phone.shows(css(".flag"), ".speaker")
}

test "a plan that takes every motion gets the focus, and comes into sight with its button" {
  (width, height) = each((375, 553), (844, 390))
  phone = open_screen(width, height, 2)
  phone.tab.click("Plan")
  add(phone.tab, "LOAD ROAD TOAD GOAD GOAL GOAT")
  expect text_of(phone.tab, ".slate button") == "Put the plan LEAD LOAD ROAD TOAD GOAD GOAL GOAT"
  expect phone.tab.is_focused(css(".slate")) and phone.shows_paper(css(".slate button"))
}

test "in a short, wide window, a finished plan gets the focus and comes into sight with its button" {
  window = add_out_of_sight_of_the_plan("DATE DOTE DOVE", "LOVE")
  expect text_of(window.tab, ".slate button") == "Put the plan HATE DATE DOTE DOVE LOVE"
  expect window.tab.is_focused(css(".slate")) and window.shows_paper(css(".slate button"))
}

test "in a short, wide window, a dead end gets the focus and comes into sight" {
  window = add_out_of_sight_of_the_plan("DATE", "DATA")
  expect steps.detail(window.tab).starts_with("Nothing can follow DATA.")
  expect text_of(window.tab, ".slate li") == "HATE DATE DATA"
  expect window.tab.is_focused(css(".slate")) and window.shows_paper(css(".slate li"))
}

test "the plan comes into sight on a phone at a dead end, and when a hint names a step" {
  (width, height) = each((390, 700), (320, 550), (430, 550), (844, 390))
  phone = open_screen(width, height, 5)
  phone.tab.click("Plan")
  add(phone.tab, "DATE DATA")
  expect phone.shows_paper(css(if height < 700 { ".slate button" } else { ".slate" }))
  phone.tab.click("Start again")
  add(phone.tab, "HAZE")
  phone.tab.click("Hint")
  expect phone.shows_paper(css(if height < 700 { ".slate button" } else { ".slate" }))
}

test "a dead end comes into sight when Plan or Take back leads to it" {
  phone = open_screen(375, 553, 5)
  phone.tab.store(:local, "session-5", `{"planned":["DATE","DATA"]}`)
  _ = phone.press("Plan")
  expect phone.shows_paper(css(".slate li")) and phone.shows_plan_button()

  // DATE is the only amendment of DATA, and a plan that's full has no dead end.
  phone.tab.store(
    :local,
    "session-5",
    `{"proposals":["GATE","FATE","HALE","HAZE","HATS"],"planned":["DATE","DATA"]}`,
  )
  phone.scroll_to(2000.0)
  expect steps.detail(phone.tab).starts_with("The plan takes every motion")
  _ = phone.press("Take back")
  expect steps.detail(phone.tab).starts_with("Nothing can follow DATA.")
  expect phone.shows_paper(css(".slate li"))
}

test "the plan comes into sight on a phone when a hint finds no way on" {
  phone = open_screen(390, 700, 5)
  _ = phone.press("Plan")
  add(phone.tab, "HAVE")
  _ = phone.press("Hint")
  expect phone.shows_paper(css(".slate button"))
}

test "there's no plan or word to show if another tab has won, and this one hasn't heard yet" {
  (width, height) = each((390, 700), (1280, 640))
  window = open_screen(width, height, 2)
  window.tab.click("Plan")
  add(window.tab, "DEAD")
  window.tab.click("HEAD")
  window.tab.store(:local, "session-2", `{"proposals":["LOAD","GOAD","GOLD"]}`, is_heard: false)
  window.tab.click(each("Hint", "Add to the plan"))
  expect steps.law(window.tab) == "GOLD" and window.tab.count(css(".slate, .offer")) == 0
}
