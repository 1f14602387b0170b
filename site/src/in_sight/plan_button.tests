// Plan is in sight after every press on it, and a second press there never strikes a word.
import random
import test_tabs { css }
import ../steps { add, is_planning, work_to_play }
import ./drawn { draw_plan, start_with, windows }
import ./screen { open_screen, reload_with_plan }

with test_tabs

test "a second press where Plan was doesn't strike the plan, at once or a second later" {
  phone = reload_with_plan("CORK COOK")
  is_at_once = each(true, false)
  if is_at_once {
    phone.tab.double_click("Plan")
  } else {
    spot = phone.press("Plan")
    expect is_planning(phone.tab) and phone.shows_plan_button()
    phone.press_at(spot)
  }

  expect steps.plan(phone.tab) == "CORK COOK"
  phone.tab.reload()
  expect steps.plan(phone.tab) == "CORK COOK"
}

test "switching planning off leaves Plan in sight, and its spot doesn't strike the plan" {
  phone = reload_with_plan(work_to_play)
  _ = phone.press("Plan")
  spot = phone.press("Plan")
  expect not is_planning(phone.tab) and phone.shows_plan_button()
  phone.press_at(spot)
  expect steps.plan(phone.tab) == work_to_play
}

test "switching planning off leaves Plan in sight after words have been added" {
  phone = open_screen(390, 700, 1)
  _ = phone.press("Plan")
  add(phone.tab, "CORK COOK")
  _ = phone.press("Plan")
  expect not is_planning(phone.tab) and phone.shows_plan_button()
}

test "wherever Plan is pressed, it's then in sight, and nothing at that spot can lose a word" {
  set_time_limit(180s)
  (width, height) = each(windows)
  window = open_screen(width, height, 5)
  var rng = random.new(width + height), presses = 0
  while presses < 12 {
    if rng.chance(0.3) {
      start_with(window, 5, draw_plan(5, edit rng, (_, _) => true))
    }

    if rng.chance(0.7) {
      window.scroll_to(F64(max(0, rng.between(-100, width * 3 / 4))))
    }

    spot = window.part_shown("Plan", ".tapestry, .speaker")
    if spot.height < 4.0 { continue }
    was_planning = is_planning(window.tab)
    window.press_at(spot)
    expect is_planning(window.tab) != was_planning and window.shows_plan_button()
    for harmful in [css(".slate button"), "Take back", "Start again"] {
      if window.tab.count(harmful) == 0 { continue }
      expect not window.tab.bounding_boxes(harmful).any(box => box.overlaps(spot))
    }

    presses += 1
  }
}
