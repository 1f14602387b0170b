// Tests of what each press leaves in sight.
import json
import random
import test_tabs { BoundingBox, css, wait }
import ./progress { Progress }
import ./in_sight/drawn { draw_plan, start_with, windows }
import ./in_sight/screen { Screen, open_screen }
import ./steps { add, is_planning, text_of, work_to_play }

with test_tabs

fn reload_with_plan(planned: Str, width: Int = 390, height: Int = 700) -> Screen {
  window = open_screen(width, height, 1)
  window.tab.click("Plan")
  add(window.tab, planned)
  window.tab.reload()

  // The browser goes back to where the page was scrolled.
  window.scroll_to(0.0)
  window
}

test "pressing the spot where Plan was doesn't strike the plan" {
  phone = reload_with_plan("CORK COOK")
  spot = phone.press("Plan")
  expect is_planning(phone.tab) and phone.shows_plan_button()
  phone.press_at(spot)
  expect steps.plan(phone.tab) == "CORK COOK"
  phone.tab.reload()
  expect steps.plan(phone.tab) == "CORK COOK"
}

test "switching planning off leaves Plan in sight, and its spot doesn't strike the plan" {
  phone = reload_with_plan(work_to_play)
  _ = phone.press("Plan")
  spot = phone.press("Plan")
  expect not is_planning(phone.tab) and phone.shows_plan_button()
  phone.press_at(spot)
  expect steps.plan(phone.tab) == work_to_play
}

test "switching planning off leaves Plan in sight after words have been added" {
  phone = open_screen(390, 700, 1)
  _ = phone.press("Plan")
  add(phone.tab, "CORK COOK")
  _ = phone.press("Plan")
  expect not is_planning(phone.tab) and phone.shows_plan_button()
}

// All but the last of these would carry.
const ends_in_defeat = "CORK COOK COOP CLOP PLOP PLOT"

test "a hint that names a step shows the plan, and a second press there strikes nothing" {
  (width, height, top) = each((683, 640, 130.0), (900, 700, 70.0))
  window = reload_with_plan(ends_in_defeat, width, height)
  window.scroll_to(top)
  _ = window.press("Plan")
  spot = window.press("Hint")
  expect steps.headline(window.tab) == "PLOT would be defeated."
  expect window.shows_paper(css(".slate"))
  window.press_at(spot)
  expect steps.plan(window.tab) == ends_in_defeat
  window.tab.reload()
  expect steps.plan(window.tab) == ends_in_defeat
}

test "a second press on Hint strikes nothing from the top of a small phone's page" {
  phone = reload_with_plan(ends_in_defeat, 320, 568)
  _ = phone.press("Plan")
  phone.scroll_to(0.0)
  phone.press_at(phone.press("Hint"))
  expect steps.plan(phone.tab) == ends_in_defeat
}

test "a second press on Hint strikes nothing when it finds no way on, on a phone held sideways" {
  phone = reload_with_plan("CORK COOK COOP CLOP CLIP", 844, 390)
  phone.scroll_to(380.0)
  _ = phone.press("Plan")
  spot = phone.press("Hint")
  expect steps.headline(phone.tab) == "This plan can’t win by going on from CLIP."
  expect phone.shows_paper(css(".slate"))
  phone.press_at(spot)
  expect steps.plan(phone.tab) == "CORK COOK COOP CLOP CLIP"
}

test "clearing Hint's spot leaves Hint in sight, where the plan's words fit below it" {
  phone = reload_with_plan(ends_in_defeat, 844, 340)
  phone.scroll_to(phone.tab.bounding_box("Hint").y - 130.0)
  _ = phone.press("Plan")
  phone.expect_a_safe_spot(phone.press("Hint"))
  expect phone.shows_paper(css(".slate li")) and phone.shows("Hint", ".tapestry, .speaker")
}

test "after a hint, a press that's meant for a planned word still strikes those after it" {
  phone = reload_with_plan(ends_in_defeat)
  _ = phone.press("Plan")
  _ = phone.press("Hint")
  expect phone.shows_paper(css(".slate li"))
  _ = phone.press(css(".slate .step", text: "PLOP"))
  expect steps.plan(phone.tab) == "CORK COOK COOP CLOP PLOP"
  _ = phone.press("Hint")
  expect steps.chosen(phone.tab) == "PLOY"
}

test "a vote on a tablet leaves the banners and the count in sight" {
  (width, height) = each((768, 1024), (820, 1180))
  tablet = open_screen(width, height, 5)
  tablet.press_twice("DATE")
  wait(1s)
  expect tablet.shows_banners() and tablet.shows(css(".side"), ".speaker")
  expect text_of(tablet.tab, ".side") == "NOES 4 AYES 5"
  tablet.press_twice("DOTE")
  wait(1s)
  expect tablet.shows_banners() and steps.law(tablet.tab) == "DOTE"
}

test "the plan comes into sight on a phone at a dead end, and when a hint names a step" {
  (width, height) = each((390, 700), (320, 550), (430, 550), (844, 390))
  phone = open_screen(width, height, 5)
  phone.tab.click("Plan")
  add(phone.tab, "DATE DATA")
  expect phone.shows_paper(css(if height < 700 { ".slate button" } else { ".slate" }))
  phone.tab.click("Start again")
  add(phone.tab, "HAZE")
  phone.tab.click("Hint")
  expect phone.shows_paper(css(if height < 700 { ".slate button" } else { ".slate" }))
}

test "a plan that takes every motion gets the focus, and comes into sight with its button" {
  (width, height) = each((375, 553), (844, 390))
  phone = open_screen(width, height, 2)
  phone.tab.click("Plan")
  add(phone.tab, "LOAD ROAD TOAD GOAD GOAL GOAT")
  expect text_of(phone.tab, ".slate button") == "Put the plan LEAD LOAD ROAD TOAD GOAD GOAL GOAT"
  expect phone.tab.is_focused(css(".slate")) and phone.shows_paper(css(".slate button"))
}

// Plans `planned` in session 5, and then adds `last` from the end of the page.
fn add_out_of_sight_of_the_plan(planned: Str, last: Str) -> Screen {
  window = open_screen(1280, 480, 5)
  window.tab.click("Plan")
  add(window.tab, planned)
  window.tab.click(last)
  window.scroll_to(2000.0)
  expect not window.shows_paper(css(".slate li"))
  _ = window.press("Add to the plan")
  window
}

test "in a short, wide window, a dead end gets the focus and comes into sight" {
  window = add_out_of_sight_of_the_plan("DATE", "DATA")
  expect steps.detail(window.tab).starts_with("Nothing can follow DATA.")
  expect text_of(window.tab, ".slate li") == "HATE DATE DATA"
  expect window.tab.is_focused(css(".slate")) and window.shows_paper(css(".slate li"))
}

test "in a short, wide window, a finished plan gets the focus and comes into sight with its button" {
  window = add_out_of_sight_of_the_plan("DATE DOTE DOVE", "LOVE")
  expect text_of(window.tab, ".slate button") == "Put the plan HATE DATE DOTE DOVE LOVE"
  expect window.tab.is_focused(css(".slate")) and window.shows_paper(css(".slate button"))
}

test "a dead end comes into sight when Plan or Take back leads to it" {
  phone = open_screen(375, 553, 5)
  phone.tab.store(:local, "session-5", `{"planned":["DATE","DATA"]}`)
  _ = phone.press("Plan")
  expect phone.shows_paper(css(".slate li")) and phone.shows_plan_button()

  // DATE is the only amendment of DATA, and a plan that's full has no dead end.
  phone.tab.store(
    :local,
    "session-5",
    `{"proposals":["GATE","FATE","HALE","HAZE","HATS"],"planned":["DATE","DATA"]}`,
  )
  phone.scroll_to(2000.0)
  expect steps.detail(phone.tab).starts_with("The plan takes every motion")
  _ = phone.press("Take back")
  expect steps.detail(phone.tab).starts_with("Nothing can follow DATA.")
  expect phone.shows_paper(css(".slate li"))
}

test "wherever Plan is pressed, it's then in sight, and nothing at that spot can lose a word" {
  set_time_limit(180s)
  (width, height) = each(windows)
  window = open_screen(width, height, 5)
  var rng = random.new(width + height), presses = 0
  while presses < 12 {
    if rng.chance(0.3) {
      start_with(window, 5, draw_plan(5, edit rng, (_, _) => true))
    }

    if rng.chance(0.7) {
      window.scroll_to(F64(max(0, rng.between(-100, width * 3 / 4))))
    }

    spot = window.part_shown("Plan", ".tapestry, .speaker")
    if spot.height < 4.0 { continue }
    was_planning = is_planning(window.tab)
    window.press_at(spot)
    expect is_planning(window.tab) != was_planning and window.shows_plan_button()
    for box in window.tab.bounding_boxes(css(".slate button, .tools button:nth-child(n+3)")) {
      expect not box.overlaps(spot)
    }

    presses += 1
  }
}

// Chromium gives a tap to a button that's up to this many pixels away.
const reach = 16.0

// Expects a second press anywhere in `spot` to find the row of buttons still there, or else to be
// out of reach of the slate's.
fn Screen.expect_a_safe_spot(self, spot: BoundingBox) {
  tools = @tab.bounding_box(css(".tools"))
  if spot.y + spot.height <= tools.y + tools.height { return }

  // The browser scrolls by whole pixels.
  margin = reach - 1.0
  near = BoundingBox {
    x: spot.x - margin,
    y: spot.y - margin,
    width: spot.width + 2.0 * margin,
    height: spot.height + 2.0 * margin,
  }

  for box in @tab.bounding_boxes(css(".slate button")) { expect not box.overlaps(near) }
}

// Whether `target` would fit in sight, out of reach of `spot`, either above it or below it.
fn Screen.has_room_for(self, target: Str, spot: BoundingBox) -> Bool {
  room = max(spot.y - @upper_edge(), @lower_edge() - spot.y - spot.height)

  // This allows for a small gap.
  @tab.bounding_box(target).height + reach + 6.0 <= room
}

// Draws a game of session 1 that has had one vote. Its plan is often at a dead end once that's
// taken back. WORN is defeated.
fn draw_game(edit rng: random.Rng) -> Progress {
  loop {
    drawn = draw_plan(1, edit rng, (_, word) => word != "WORN")
    if not (drawn.is_at_dead_end() or rng.chance(0.05)) { continue }
    if drawn.chain.first() == "CORK" {
      return Progress { proposals: ["CORK"], planned: drawn.chain[1..].map(word => Text(word)) }
    }

    return Progress { proposals: ["WORN"], planned: drawn.chain }
  }
}

test "wherever Hint or Take back is pressed, the plan keeps clear of that spot, and shows if it can" {
  set_time_limit(180s)
  (width, height) = each(windows + [(683, 640), (568, 320), (1000, 220)])
  window = open_screen(width, height, 1)
  var rng = random.new(width + height), presses = 0
  window.tab.click("Plan")
  while presses < 10 {
    window.tab.store(:local, "session-1", json.encode(draw_game(edit rng)))
    button = rng.choice(["Hint", "Take back"]) else "Hint"
    if window.tab.is_disabled(button) { continue }

    // The last two presses are made with planning off.
    if presses == 8 and is_planning(window.tab) { window.tab.click("Plan") }

    // This puts the button at any height in the window that it can be scrolled to.
    window.scroll_to(0.0)
    window.scroll_to(window.tab.bounding_box(button).y - F64(rng.between(-40, height - 90)))
    spot = window.part_shown(button, ".tapestry, .speaker")
    if spot.height < 4.0 { continue }
    window.press_at(spot)
    window.expect_a_safe_spot(spot)

    said = text_of(window.tab, ".speaker p")
    if ["would be defeated", "can’t win", "Nothing can follow"].any(cue => said.contains(cue)) {
      // "Put the plan" can be in line with Take back, and then it needs room too.
      needed = css(if button == "Hint" { ".slate ol" } else { ".slate" })
      if window.has_room_for(needed, spot) { expect window.shows_paper(css(".slate li")) }
    }

    presses += 1
  }
}

// The part of the field that's in sight, from and to so many pixels below its top.
fn Screen.field_in_sight(self) -> (F64, F64) {
  top = @tab.bounding_box(css(".tapestry")).y
  part = @part_shown(css(".tapestry"), ".speaker")
  (part.y - top, part.y + part.height - top)
}

// Presses `target` by a key, which works wherever the page is scrolled, and watches its votes.
fn Screen.expect_a_steady_field(self, target: Str, votes: Int, edit rng: random.Rng) {
  @tab.focus(target)
  @scroll_to(F64(rng.choice([0, rng.below(500), 2000]) else 0))
  (from, to) = @field_in_sight()
  @tab.press("enter")
  for _ in 0..votes * 3 {
    wait(900ms)
    (now_from, now_to) = @field_in_sight()

    // The browser scrolls by whole pixels.
    expect from == to or (now_from <= from + 1.0 and now_to >= to - 1.0)
  }
}

// GATE is defeated, and the rest carry.
test "however a vote is called and ends, the part of the field that was in sight still is" {
  set_time_limit(180s)
  (width, height) = each(windows)
  window = open_screen(width, height, 5)
  var rng = random.new(width + height)
  for planned in ["DOTE DOVE", "DOTE DOVE LOVE"] {
    window.expect_a_steady_field("Why not just ask for LOVE?", 1, edit rng)
    for word in ["GATE", "DATE"] {
      window.tab.click(word)
      window.expect_a_steady_field(
        if rng.chance(0.5) { word } else { "Call the vote" },
        1,
        edit rng,
      )
    }

    window.tab.click("Plan")
    add(window.tab, planned)
    window.expect_a_steady_field("Put the plan", planned.words().list().size, edit rng)
    expect planned.ends_with(steps.law(window.tab))
    window.tab.click("Start again")
  }
}

// HAVE has fewer amendments than HATE.
test "a page that gets shorter doesn't push the field out of a short, wide window" {
  window = open_screen(1280, 420, 5)
  window.tab.click("HAVE")
  window.scroll_to(300.0)
  before = window.field_in_sight()
  window.tab.press("enter")
  wait(2s)
  expect steps.law(window.tab) == "HAVE" and window.scrolled() < 300.0
  expect (window.field_in_sight().0 - before.0).abs() < 1.0
}

test "there's no plan or word to show if another tab has won, and this one hasn't heard yet" {
  (width, height) = each((390, 700), (1280, 640))
  window = open_screen(width, height, 2)
  window.tab.click("Plan")
  add(window.tab, "DEAD")
  window.tab.click("HEAD")
  window.tab.store(:local, "session-2", `{"proposals":["LOAD","GOAD","GOLD"]}`, is_heard: false)
  window.tab.click(each("Hint", "Add to the plan"))
  expect steps.law(window.tab) == "GOLD" and window.tab.count(css(".slate, .offer")) == 0
}
