// Neither Hint nor Take back brings the plan to the spot that was pressed.
import json
import random
import test_tabs { BoundingBox, css }
import ../progress { Progress }
import ../steps { is_planning, text_of }
import ./drawn { draw_plan, windows }
import ./screen { Screen, open_screen, reload_with_plan }

with test_tabs

// All but the last of these would carry.
const ends_in_defeat = "CORK COOK COOP CLOP PLOP PLOT"

// Chromium gives a tap to a button that's up to this many pixels away.
const reach = 16.0

// Expects a second press anywhere in `spot` to find the row of buttons still there, or else to be
// out of reach of the slate's.
fn Screen.expect_a_safe_spot(self, spot: BoundingBox) {
  tools = @tab.bounding_box(css(".tools"))
  if spot.y + spot.height <= tools.y + tools.height { return }

  // The browser scrolls by whole pixels.
  margin = reach - 1.0
  near = BoundingBox {
    x: spot.x - margin,
    y: spot.y - margin,
    width: spot.width + 2.0 * margin,
    height: spot.height + 2.0 * margin,
  }

  for box in @tab.bounding_boxes(css(".slate button")) { expect not box.overlaps(near) }
}

// Whether `target` would fit in sight, out of reach of `spot`, either above it or below it.
fn Screen.has_room_for(self, target: Str, spot: BoundingBox) -> Bool {
  room = max(spot.y - @upper_edge(), @lower_edge() - spot.y - spot.height)

  // This allows for a small gap.
  @tab.bounding_box(target).height + reach + 6.0 <= room
}

// Draws a game of session 1 that has had one vote. Its plan is often at a dead end once that's
// taken back. WORN is defeated.
fn draw_game(edit rng: random.Rng) -> Progress {
  loop {
    drawn = draw_plan(1, edit rng, (_, word) => word != "WORN")
    if not (drawn.obstacle() == :dead_end or rng.chance(0.05)) { continue }
    if drawn.chain.first() == "CORK" {
      return Progress { proposals: ["CORK"], planned: drawn.chain[1..].map(word => Text(word)) }
    }

    return Progress { proposals: ["WORN"], planned: drawn.chain }
  }
}

test "a hint that names a step shows the plan, and a second press there strikes nothing" {
  (width, height, top) = each((683, 640, 130.0), (900, 700, 70.0))
  window = reload_with_plan(ends_in_defeat, width, height)
  window.scroll_to(top)
  _ = window.press("Plan")
  spot = window.press("Hint")
  expect steps.headline(window.tab) == "PLOT would be defeated."
  expect window.shows_paper(css(".slate"))
  window.press_at(spot)
  expect steps.plan(window.tab) == ends_in_defeat
  window.tab.reload()
  expect steps.plan(window.tab) == ends_in_defeat
}

test "a second press on Hint strikes nothing from the top of a small phone's page" {
  phone = reload_with_plan(ends_in_defeat, 320, 568)
  _ = phone.press("Plan")
  phone.scroll_to(0.0)
  phone.press_at(phone.press("Hint"))
  expect steps.plan(phone.tab) == ends_in_defeat
}

test "a second press on Hint strikes nothing when it finds no way on, on a phone held sideways" {
  phone = reload_with_plan("CORK COOK COOP CLOP CLIP", 844, 390)
  phone.scroll_to(380.0)
  _ = phone.press("Plan")
  spot = phone.press("Hint")
  expect steps.headline(phone.tab) == "This plan can’t win by going on from CLIP."
  expect phone.shows_paper(css(".slate"))
  phone.press_at(spot)
  expect steps.plan(phone.tab) == "CORK COOK COOP CLOP CLIP"
}

test "clearing Hint's spot leaves Hint in sight, where the plan's words fit below it" {
  phone = reload_with_plan(ends_in_defeat, 844, 340)
  phone.scroll_to(phone.tab.bounding_box("Hint").y - 130.0)
  _ = phone.press("Plan")
  phone.expect_a_safe_spot(phone.press("Hint"))
  expect phone.shows_paper(css(".slate li")) and phone.shows("Hint", ".tapestry, .speaker")
}

test "after a hint, a press that's meant for a planned word still strikes those after it" {
  phone = reload_with_plan(ends_in_defeat)
  _ = phone.press("Plan")
  _ = phone.press("Hint")
  expect phone.shows_paper(css(".slate li"))
  _ = phone.press(css(".slate .step", text: "PLOP"))
  expect steps.plan(phone.tab) == "CORK COOK COOP CLOP PLOP"
  _ = phone.press("Hint")
  expect steps.chosen(phone.tab) == "PLOY"
}

test "wherever Hint or Take back is pressed, the plan keeps clear of that spot, and shows if it can" {
  set_time_limit(180s)
  (width, height) = each(windows + [(683, 640), (568, 320), (1000, 220)])
  window = open_screen(width, height, 1)
  var rng = random.new(width + height), presses = 0
  window.tab.click("Plan")
  while presses < 10 {
    window.tab.store(:local, "session-1", json.encode(draw_game(edit rng)))
    button = rng.choice(["Hint", "Take back"]) else "Hint"
    if window.tab.is_disabled(button) { continue }

    // The last two presses are made with planning off.
    if presses == 8 and is_planning(window.tab) { window.tab.click("Plan") }

    // This puts the button at any height in the window that it can be scrolled to.
    window.scroll_to(0.0)
    window.scroll_to(window.tab.bounding_box(button).y - F64(rng.between(-40, height - 90)))
    spot = window.part_shown(button, ".tapestry, .speaker")
    if spot.height < 4.0 { continue }
    window.press_at(spot)
    window.expect_a_safe_spot(spot)

    said = text_of(window.tab, ".speaker p")
    if ["would be defeated", "can’t win", "Nothing can follow"].any(cue => said.contains(cue)) {
      // "Put the plan" can be in line with Take back, and then it needs room too.
      needed = css(if button == "Hint" { ".slate ol" } else { ".slate" })
      if window.has_room_for(needed, spot) { expect window.shows_paper(css(".slate li")) }
    }

    presses += 1
  }
}
