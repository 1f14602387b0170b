// Tests of what each press leaves in sight.
import test_tabs
import ./screen { Screen, open_screen }
import ./steps { add, is_planning, plan, work_to_play }

with test_tabs

fn reload_with_plan(planned: Str) -> Screen {
  phone = open_screen(390, 700, 1)
  phone.tab.click("Plan")
  add(phone.tab, planned)
  phone.tab.reload()

  // The browser goes back to where the page was scrolled.
  phone.scroll_to(0.0)
  phone
}

test "pressing the spot where Plan was doesn't strike the plan" {
  phone = reload_with_plan("CORK COOK")
  spot = phone.press("Plan")
  expect is_planning(phone.tab) and phone.shows_plan_button()
  phone.tap(spot)
  expect plan(phone.tab) == "CORK COOK"
  phone.tab.reload()
  expect plan(phone.tab) == "CORK COOK"
}

test "switching planning off leaves Plan in sight, and its spot doesn't strike the plan" {
  phone = reload_with_plan(work_to_play)
  _ = phone.press("Plan")
  spot = phone.press("Plan")
  expect not is_planning(phone.tab) and phone.shows_plan_button()
  phone.tap(spot)
  expect plan(phone.tab) == work_to_play
}

test "switching planning off leaves Plan in sight after words have been added" {
  phone = open_screen(390, 700, 1)
  _ = phone.press("Plan")
  add(phone.tab, "CORK COOK")
  _ = phone.press("Plan")
  expect not is_planning(phone.tab) and phone.shows_plan_button()
}
