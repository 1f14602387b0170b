// Tests of what each press leaves in sight.
import json
import random
import test_tabs { BoundingBox, css, wait }
import ./docket
import ./plan { Plan }
import ./progress { Progress }
import ./screen { Screen, open_screen }
import ./sitting { Sitting }
import ./steps { add, is_planning, text_of, work_to_play }
import ./words

with test_tabs

fn reload_with_plan(planned: Str, width: Int = 390, height: Int = 700) -> Screen {
  window = open_screen(width, height, 1)
  window.tab.click("Plan")
  add(window.tab, planned)
  window.tab.reload()

  // The browser goes back to where the page was scrolled.
  window.scroll_to(0.0)
  window
}

test "pressing the spot where Plan was doesn't strike the plan" {
  phone = reload_with_plan("CORK COOK")
  spot = phone.press("Plan")
  expect is_planning(phone.tab) and phone.shows_plan_button()
  phone.tap(spot)
  expect steps.plan(phone.tab) == "CORK COOK"
  phone.tab.reload()
  expect steps.plan(phone.tab) == "CORK COOK"
}

test "switching planning off leaves Plan in sight, and its spot doesn't strike the plan" {
  phone = reload_with_plan(work_to_play)
  _ = phone.press("Plan")
  spot = phone.press("Plan")
  expect not is_planning(phone.tab) and phone.shows_plan_button()
  phone.tap(spot)
  expect steps.plan(phone.tab) == work_to_play
}

test "switching planning off leaves Plan in sight after words have been added" {
  phone = open_screen(390, 700, 1)
  _ = phone.press("Plan")
  add(phone.tab, "CORK COOK")
  _ = phone.press("Plan")
  expect not is_planning(phone.tab) and phone.shows_plan_button()
}

// All but the last of these would carry.
const ends_in_defeat = "CORK COOK COOP CLOP PLOP PLOT"

test "a hint that names a step shows the plan, and a second press there strikes nothing" {
  (width, height, top) = each((683, 640, 130.0), (900, 700, 70.0))
  window = reload_with_plan(ends_in_defeat, width, height)
  window.scroll_to(top)
  _ = window.press("Plan")
  spot = window.press("Hint")
  expect steps.headline(window.tab) == "PLOT would be defeated."
  expect window.shows_paper(css(".slate"))
  window.tap(spot)
  expect steps.plan(window.tab) == ends_in_defeat
  window.tab.reload()
  expect steps.plan(window.tab) == ends_in_defeat
}

test "a second press on Hint strikes nothing from the top of a small phone's page" {
  phone = reload_with_plan(ends_in_defeat, 320, 568)
  _ = phone.press("Plan")
  phone.scroll_to(0.0)
  phone.tap(phone.press("Hint"))
  expect steps.plan(phone.tab) == ends_in_defeat
}

test "a second press on Hint strikes nothing when it finds no way on, on a phone held sideways" {
  phone = reload_with_plan("CORK COOK COOP CLOP CLIP", 844, 390)
  phone.scroll_to(380.0)
  _ = phone.press("Plan")
  spot = phone.press("Hint")
  expect steps.headline(phone.tab) == "This plan can’t win by going on from CLIP."
  expect phone.shows_paper(css(".slate"))
  phone.tap(spot)
  expect steps.plan(phone.tab) == "CORK COOK COOP CLOP CLIP"
}

test "clearing Hint's spot leaves Hint in sight, where the plan's words fit below it" {
  phone = reload_with_plan(ends_in_defeat, 844, 340)
  phone.scroll_to(phone.tab.bounding_box("Hint").y - 130.0)
  _ = phone.press("Plan")
  phone.expect_a_safe_spot(phone.press("Hint"))
  expect phone.shows_paper(css(".slate li")) and phone.shows("Hint", ".tapestry, .speaker")
}

test "after a hint, a press that's meant for a planned word still strikes those after it" {
  phone = reload_with_plan(ends_in_defeat)
  _ = phone.press("Plan")
  _ = phone.press("Hint")
  expect phone.shows_paper(css(".slate li"))
  _ = phone.press(css(".slate .step", text: "PLOP"))
  expect steps.plan(phone.tab) == "CORK COOK COOP CLOP PLOP"
  _ = phone.press("Hint")
  expect steps.chosen(phone.tab) == "PLOY"
}

fn Screen.press_twice(self, word: Str) {
  expect @shows_paper(word)
  @tap(@press(word))
}

test "a vote on a tablet leaves the banners and the count in sight" {
  (width, height) = each((768, 1024), (820, 1180))
  tablet = open_screen(width, height, 5)
  tablet.press_twice("DATE")
  wait(1s)
  expect tablet.shows_banners() and tablet.shows(css(".side"), ".speaker")
  expect text_of(tablet.tab, ".side") == "NOES 4 AYES 5"
  tablet.press_twice("DOTE")
  wait(1s)
  expect tablet.shows_banners() and steps.law(tablet.tab) == "DOTE"
}

test "on a short phone, pressing Plan and adding a word each leave the banners and a row in sight" {
  (width, height) = each((375, 553), (360, 619), (320, 568))
  phone = open_screen(width, height, 1)
  _ = phone.press("Plan")
  expect phone.shows_banners() and ["CORK", "WORD"].all(word => phone.shows_paper(word))
  phone.press_twice("CORK")
  expect phone.shows_banners() and ["FORK", "COOK", "CORD"].all(word => phone.shows_paper(word))
}

test "adding a word leaves the plan in sight too, where there's room for it" {
  phone = open_screen(390, 700, 1)
  _ = phone.press("Plan")
  phone.press_twice("CORK")
  expect phone.shows_banners() and ["FORK", "COOK", "CORD"].all(word => phone.shows_paper(word))
  expect text_of(phone.tab, ".slate li") == "WORK CORK" and phone.shows_paper(css(".slate li"))
}

const after_date: List<Text> = ["FATE", "DOTE", "DALE", "DATA"]
const after_dote: List<Text> = ["MOTE", "DOLE", "DOTS"]

test "adding a word on a tall tablet doesn't scroll, since the next words are in sight" {
  tablet = open_screen(820, 1180, 5)
  _ = tablet.press("Plan")
  for (added, row) in [("DATE", after_date), ("DOTE", after_dote)] {
    tablet.press_twice(added)
    expect tablet.scrolled() == 0.0
    expect tablet.shows_banners() and row.all(word => tablet.shows_paper(word))
  }
}

test "adding a hinted word on a tablet leaves the banners and the next words in sight" {
  tablet = open_screen(768, 1024, 5)
  _ = tablet.press("Plan")
  for row in [after_date, after_dote] {
    _ = tablet.press("Hint")
    _ = tablet.press("Add to the plan")
    expect tablet.shows_banners() and row.all(word => tablet.shows_paper(word))
  }
}

test "adding a word on a laptop leaves Plan, Hint and the next words in sight" {
  laptop = open_screen(1280, 720, 5)
  _ = laptop.press("Plan")
  laptop.press_twice("DATE")
  expect laptop.scrolled() == 0.0 and after_date.all(word => laptop.shows_paper(word))
  expect laptop.shows_plan_button() and laptop.shows("Hint", ".tapestry, .speaker")
}

test "the plan comes into sight on a phone at a dead end, and when a hint names a step" {
  (width, height) = each((390, 700), (320, 550), (430, 550), (844, 390))
  phone = open_screen(width, height, 5)
  phone.tab.click("Plan")
  add(phone.tab, "DATE DATA")
  expect phone.shows_paper(css(if height < 700 { ".slate button" } else { ".slate" }))
  phone.tab.click("Start again")
  add(phone.tab, "HAZE")
  phone.tab.click("Hint")
  expect phone.shows_paper(css(if height < 700 { ".slate button" } else { ".slate" }))
}

test "a plan that takes every motion gets the focus, and comes into sight with its button" {
  (width, height) = each((375, 553), (844, 390))
  phone = open_screen(width, height, 2)
  phone.tab.click("Plan")
  add(phone.tab, "LOAD ROAD TOAD GOAD GOAL GOAT")
  expect text_of(phone.tab, ".slate button") == "Put the plan LEAD LOAD ROAD TOAD GOAD GOAL GOAT"
  expect phone.tab.is_focused(css(".slate")) and phone.shows_paper(css(".slate button"))
}

// Plans `planned` in session 5, and then adds `last` from the end of the page.
fn add_out_of_sight_of_the_plan(planned: Str, last: Str) -> Screen {
  window = open_screen(1280, 480, 5)
  window.tab.click("Plan")
  add(window.tab, planned)
  window.tab.click(last)
  window.scroll_to(2000.0)
  expect not window.shows_paper(css(".slate li"))
  _ = window.press("Add to the plan")
  window
}

test "in a short, wide window, a dead end gets the focus and comes into sight" {
  window = add_out_of_sight_of_the_plan("DATE", "DATA")
  expect steps.detail(window.tab).starts_with("Nothing can follow DATA.")
  expect text_of(window.tab, ".slate li") == "HATE DATE DATA"
  expect window.tab.is_focused(css(".slate")) and window.shows_paper(css(".slate li"))
}

test "in a short, wide window, a finished plan gets the focus and comes into sight with its button" {
  window = add_out_of_sight_of_the_plan("DATE DOTE DOVE", "LOVE")
  expect text_of(window.tab, ".slate button") == "Put the plan HATE DATE DOTE DOVE LOVE"
  expect window.tab.is_focused(css(".slate")) and window.shows_paper(css(".slate button"))
}

test "a dead end comes into sight when Plan or Take back leads to it" {
  phone = open_screen(375, 553, 5)
  phone.tab.store(:local, "session-5", `{"planned":["DATE","DATA"]}`)
  _ = phone.press("Plan")
  expect phone.shows_paper(css(".slate li")) and phone.shows_plan_button()

  // DATE is the only amendment of DATA, and a plan that's full has no dead end.
  phone.tab.store(
    :local,
    "session-5",
    `{"proposals":["GATE","FATE","HALE","HAZE","HATS"],"planned":["DATE","DATA"]}`,
  )
  phone.scroll_to(2000.0)
  expect steps.detail(phone.tab).starts_with("The plan takes every motion")
  _ = phone.press("Take back")
  expect steps.detail(phone.tab).starts_with("Nothing can follow DATA.")
  expect phone.shows_paper(css(".slate li"))
}

// These have each layout, both tall and short.
const windows: List<(Int, Int)> = [
  (320, 568), (360, 640), (375, 500), (390, 700), (430, 550), (500, 620), (600, 620), (768, 1024),
  (844, 390), (956, 400), (1280, 480), (1280, 640),
]

// Draws a plan of any length for a fresh session, out of the steps that `allows` lets through.
fn draw_plan(session: Int, edit rng: random.Rng, allows: fn(Plan, words.Word) -> Bool) -> Plan {
  var drawn = Plan(Sitting(docket.session_for(session)), [])
  for _ in 0..rng.below(drawn.sitting.motions_left() + 1) {
    offered = words.amendments(drawn.last_word())
    word =
      rng.choice(offered.filter(word => drawn.can_add(word) and allows(drawn, word))) else break
    expect drawn.add(word)
  }

  drawn
}

// The page takes this up as it would another tab's save.
fn Screen.start_with(self, session: Int, drawn: Plan) {
  @tab.store(:local, "session-{session}", json.encode(Progress { planned: drawn.chain }))
}

test "wherever Plan is pressed, it's then in sight, and nothing at that spot can lose a word" {
  set_time_limit(180s)
  (width, height) = each(windows)
  window = open_screen(width, height, 5)
  var rng = random.new(width + height), presses = 0
  while presses < 12 {
    if rng.chance(0.3) { window.start_with(5, draw_plan(5, edit rng, (_, _) => true)) }
    if rng.chance(0.7) {
      window.scroll_to(F64(max(0, rng.between(-100, width * 3 / 4))))
    }

    spot = window.part_shown("Plan", ".tapestry, .speaker")
    if spot.height < 4.0 { continue }
    was_planning = is_planning(window.tab)
    window.tap(spot)
    expect is_planning(window.tab) != was_planning and window.shows_plan_button()
    for box in window.tab.bounding_boxes(css(".slate button, .tools button:nth-child(n+3)")) {
      expect not box.overlaps(spot)
    }

    presses += 1
  }
}

// Chromium gives a tap to a button that's up to this many pixels away.
const reach = 16.0

// Expects a second press anywhere in `spot` to find the row of buttons still there, or else to be
// out of reach of the slate's.
fn Screen.expect_a_safe_spot(self, spot: BoundingBox) {
  tools = @tab.bounding_box(css(".tools"))
  if spot.y + spot.height <= tools.y + tools.height { return }

  // The browser scrolls by whole pixels.
  margin = reach - 1.0
  near = BoundingBox {
    x: spot.x - margin,
    y: spot.y - margin,
    width: spot.width + 2.0 * margin,
    height: spot.height + 2.0 * margin,
  }

  for box in @tab.bounding_boxes(css(".slate button")) { expect not box.overlaps(near) }
}

// The height in the window at which the papers go out of sight.
fn Screen.lower_edge(self) -> F64 {
  if @width <= 940 { @tab.bounding_box(css(".speaker")).y } else { F64(@height) }
}

// Whether `target` would fit in sight, out of reach of `spot`, either above it or below it.
fn Screen.has_room_for(self, target: Str, spot: BoundingBox) -> Bool {
  field = @tab.bounding_box(css(".tapestry"))
  is_phone = (@width <= 500 and @height >= 620) or (@width <= 430 and @height >= 550)
  top = if is_phone { field.height + @tab.bounding_box(css(".tools")).height } else { 0.0 }
  room = max(spot.y - top, @lower_edge() - spot.y - spot.height)

  // This allows for a small gap.
  @tab.bounding_box(target).height + reach + 6.0 <= room
}

// Draws a game of session 1 that has had one vote. Its plan is often at a dead end once that's
// taken back. WORN is defeated.
fn draw_game(edit rng: random.Rng) -> Progress {
  loop {
    drawn = draw_plan(1, edit rng, (_, word) => word != "WORN")
    if not (drawn.is_at_dead_end() or rng.chance(0.05)) { continue }
    if drawn.chain.first() == "CORK" {
      return Progress { proposals: ["CORK"], planned: drawn.chain[1..].map(word => Text(word)) }
    }

    return Progress { proposals: ["WORN"], planned: drawn.chain }
  }
}

test "wherever Hint or Take back is pressed, the plan keeps clear of that spot, and shows if it can" {
  set_time_limit(180s)
  (width, height) = each(windows + [(683, 640), (568, 320), (1000, 220)])
  window = open_screen(width, height, 1)
  var rng = random.new(width + height), presses = 0
  window.tab.click("Plan")
  while presses < 10 {
    window.tab.store(:local, "session-1", json.encode(draw_game(edit rng)))
    button = rng.choice(["Hint", "Take back"]) else "Hint"
    if window.tab.is_disabled(button) { continue }

    // The last two presses are made with planning off.
    if presses == 8 and is_planning(window.tab) { window.tab.click("Plan") }

    // This puts the button at any height in the window that it can be scrolled to.
    window.scroll_to(0.0)
    window.scroll_to(window.tab.bounding_box(button).y - F64(rng.between(-40, height - 90)))
    spot = window.part_shown(button, ".tapestry, .speaker")
    if spot.height < 4.0 { continue }
    window.tap(spot)
    window.expect_a_safe_spot(spot)

    said = text_of(window.tab, ".speaker p")
    if ["would be defeated", "can’t win", "Nothing can follow"].any(cue => said.contains(cue)) {
      // "Put the plan" can be in line with Take back, and then it needs room too.
      needed = css(if button == "Hint" { ".slate ol" } else { ".slate" })
      if window.has_room_for(needed, spot) { expect window.shows_paper(css(".slate li")) }
    }

    presses += 1
  }
}

// The part of the field that's in sight, from and to so many pixels below its top.
fn Screen.field_in_sight(self) -> (F64, F64) {
  top = @tab.bounding_box(css(".tapestry")).y
  part = @part_shown(css(".tapestry"), ".speaker")
  (part.y - top, part.y + part.height - top)
}

// Presses `target` by a key, which works wherever the page is scrolled, and watches its votes.
fn Screen.expect_a_steady_field(self, target: Str, votes: Int, edit rng: random.Rng) {
  @tab.focus(target)
  @scroll_to(F64(rng.choice([0, rng.below(500), 2000]) else 0))
  (from, to) = @field_in_sight()
  @tab.press("enter")
  for _ in 0..votes * 3 {
    wait(900ms)
    (now_from, now_to) = @field_in_sight()

    // The browser scrolls by whole pixels.
    expect from == to or (now_from <= from + 1.0 and now_to >= to - 1.0)
  }
}

// GATE is defeated, and the rest carry.
test "however a vote is called and ends, the part of the field that was in sight still is" {
  set_time_limit(180s)
  (width, height) = each(windows)
  window = open_screen(width, height, 5)
  var rng = random.new(width + height)
  for planned in ["DOTE DOVE", "DOTE DOVE LOVE"] {
    window.expect_a_steady_field("Why not just ask for LOVE?", 1, edit rng)
    for word in ["GATE", "DATE"] {
      window.tab.click(word)
      window.expect_a_steady_field(
        if rng.chance(0.5) { word } else { "Call the vote" },
        1,
        edit rng,
      )
    }

    window.tab.click("Plan")
    add(window.tab, planned)
    window.expect_a_steady_field("Put the plan", planned.words().list().size, edit rng)
    expect planned.ends_with(steps.law(window.tab))
    window.tab.click("Start again")
  }
}

// HAVE has fewer amendments than HATE.
test "a page that gets shorter doesn't push the field out of a short, wide window" {
  window = open_screen(1280, 420, 5)
  window.tab.click("HAVE")
  window.scroll_to(300.0)
  before = window.field_in_sight()
  window.tab.press("enter")
  wait(2s)
  expect steps.law(window.tab) == "HAVE" and window.scrolled() < 300.0
  expect (window.field_in_sight().0 - before.0).abs() < 1.0
}

// Expects the banners and the first row of words, and that the page has moved from `before` only
// as far as they need.
fn Screen.expect_room_to_plan(self, before: F64) {
  row = css(".offer:first-of-type")
  expect @shows_banners() and @shows_paper(row) and @shows_plan_button()

  // This allows for a small gap, and for scrolling by whole pixels.
  slack = 6.0
  (words, tools) = (@tab.bounding_boxes(row)[0], @tab.bounding_box(css(".tools")))
  moved = @scrolled() - before
  if moved > 0.0 {
    expect @tab.bounding_box(css(".speaker")).y - (words.y + words.height) < slack
  }

  // A page that has got shorter has to move back, and is then at its end.
  whole = @tab.bounding_box(css(".page"))
  if moved < 0.0 and whole.y + whole.height > F64(@height + 1) {
    expect words.y - (tools.y + tools.height) < slack
  }
}

// The phones are the corners of README.md's limits, and two between them. Session 6 has the tallest
// slate, and 5 the longest lists of words.
test "on any phone, Plan and each added word scroll just far enough to show a row of words" {
  set_time_limit(180s)
  (width, height) = each((320, 550), (430, 550), (375, 600), (500, 620), (390, 700), (320, 900))
  session = each(5, 6)
  phone = open_screen(width, height, session)
  var rng = random.new(width + height + session)
  for _ in 0..2 {
    drawn = draw_plan(session, edit rng, (_, _) => true)
    var so_far = Plan(drawn.sitting, drawn.chain[..rng.below(drawn.chain.size / 2 + 1)])
    phone.start_with(session, so_far)
    start = F64(rng.below(2) * 40)
    phone.scroll_to(start)
    _ = phone.press("Plan")
    phone.expect_room_to_plan(start)
    for word in drawn.chain[so_far.chain.size..] {
      expect so_far.add(word)
      if not so_far.can_grow() { break }
      phone.tab.click(word)
      phone.scroll_to(F64(rng.below(500)))
      before = phone.scrolled()
      _ = phone.press("Add to the plan")
      phone.expect_room_to_plan(before)
    }

    phone.tab.click("Plan")
  }
}

// Expects the first row of words, and that the page has moved from `before` only if that row
// needed it to, and then no further.
fn Screen.expect_the_least_scroll(self, before: F64) {
  rows = css(".offer:first-of-type")
  expect @shows_paper(rows)
  (row, whole) = (@tab.bounding_boxes(rows)[0], @tab.bounding_box(css(".page")))
  (above, below) = (row.y, @lower_edge() - row.y - row.height)
  moved = @scrolled() - before

  // This allows for a small gap, and for scrolling by whole pixels.
  slack = 6.0
  if moved > 0.0 { expect below < min(moved, slack) }

  // A page that has got shorter has to move back, and is then at its end.
  if moved < 0.0 and whole.y + whole.height > F64(@height + 1) { expect above < min(-moved, slack) }
}

type Input = finger | mouse | keyboard

// The windows are those just outside a phone's limits, and each other layout, tall and short.
test "off a phone too, however a word is added, the page scrolls just as far as the first row needs" {
  set_time_limit(180s)
  (width, height) =
    each((375, 549), (500, 619), (501, 900), (768, 1024), (844, 390), (956, 400), (1280, 720))
  window = open_screen(width, height, 5)
  var rng = random.new(width + height)
  window.tab.click("Plan")
  for input in Input.all {
    for uses_button in [false, true] {
      var drawn = draw_plan(5, edit rng, (_, _) => true)
      while drawn.chain.is_empty() or not drawn.can_grow() {
        drawn = draw_plan(5, edit rng, (_, _) => true)
      }

      window.start_with(5, Plan(drawn.sitting, drawn.chain[..drawn.chain.size - 1]))
      window.tab.click(drawn.last_word())
      target = if uses_button { "Add to the plan" } else { Text(drawn.last_word()) }
      window.tab.focus(target)
      loop {
        window.scroll_to(F64(rng.below(1200)))
        if uses_button or input == :keyboard or window.shows_paper(target) { break }
      }

      // This step may scroll to its target, as a player might.
      if input == :mouse { window.tab.point_at(target, 20.0, 20.0) }
      before = window.scrolled()
      match input {
        :finger => _ = window.press(target)
        :mouse => {
          window.tab.pointer_down()
          window.tab.pointer_up()
        }
        :keyboard => window.tab.press("enter")
      }

      expect steps.plan(window.tab) == drawn.chain.join(" ")
      window.expect_the_least_scroll(before)
    }
  }
}

test "off a phone, a row of words that's only just in sight is left where it is" {
  (width, height) = each((683, 640), (1280, 480))
  window = open_screen(width, height, 5)
  window.tab.click("Plan")
  add(window.tab, "DATE")
  row = window.tab.bounding_box("FATE")
  just_enough = (window.scrolled() + row.y + row.height - window.lower_edge()).ceil()
  steps.strike_after(window.tab, "HATE")
  window.tab.click("DATE")
  window.scroll_to(just_enough)
  _ = window.press("Add to the plan")
  expect window.shows_paper("FATE") and window.scrolled() == just_enough
}

test "there's no plan or word to show if another tab has won, and this one hasn't heard yet" {
  (width, height) = each((390, 700), (1280, 640))
  window = open_screen(width, height, 2)
  window.tab.click("Plan")
  add(window.tab, "DEAD")
  window.tab.click("HEAD")
  window.tab.store(:local, "session-2", `{"proposals":["LOAD","GOAD","GOLD"]}`, is_heard: false)
  window.tab.click(each("Hint", "Add to the plan"))
  expect steps.law(window.tab) == "GOLD" and window.tab.count(css(".slate, .offer")) == 0
}
