// Planning scrolls just far enough to show the first row of words.
import random
import test_tabs { css }
import ../plan { Plan }
import ../steps { add, text_of }
import ./drawn { draw_plan, start_with }
import ./screen { Screen, no_such_session, open_screen }

with test_tabs

const first_row = ".offer:first-of-type"

// These are first rows in session 5.
const after_date: List<Text> = ["FATE", "DOTE", "DALE", "DATA"]
const after_dote: List<Text> = ["MOTE", "DOLE", "DOTS"]

type Input = finger | mouse | keyboard

// A phone keeps all of these in sight while planning.
fn Screen.expect_room_to_plan(self) {
  expect @shows_banners() and @shows_paper(css(first_row))
  expect @shows(css(".tools button"), ".tapestry, .speaker")
}

// Expects the first row, and that the page has moved from `before` only as far as that row needed.
fn Screen.expect_the_least_scroll(self, before: F64) {
  expect @shows_paper(css(first_row))
  (row, whole) = (@tab.bounding_boxes(css(first_row))[0], @tab.bounding_box(css(".page")))
  moved = @scrolled() - before

  // This allows for a small gap, and for scrolling by whole pixels. Only a phone may move to make
  // that gap, if the row was in sight already.
  slack = if @is_phone() { 6.0 } else { min(moved.abs(), 6.0) }
  if moved > 0.0 { expect @lower_edge() - row.y - row.height < slack }

  // A page that has got shorter has to move back, and is then at its end.
  is_at_end = whole.y + whole.height <= F64(@height + 1)
  if moved < 0.0 and not is_at_end { expect row.y - @upper_edge() < slack }
}

// Session 6 has about the most words that are one letter from its goal, and so the tallest slate.
test "pressing Plan on a phone leaves nine banners and a whole row of words in sight" {
  set_time_limit(120s)
  session = each(9, 6, 35140, no_such_session)
  phone = open_screen(390, 700, session, has_touch: each(false, true))
  _ = phone.press("Plan")
  phone.expect_room_to_plan()
  expect phone.tab.is_focused("Plan")
  if session == 9 {
    expect text_of(phone.tab, "{first_row} .word") == "DING KIND"
  }
}

test "a row of words is in sight when a long plan is taken up again, after a vote" {
  set_time_limit(120s)
  phone = open_screen(390, 700, 1)
  planned = each(`"CORK","COOK"`, `"WORM","WARM","WARD","WORD","CORD","CORK","COOK","COOP","CLOP"`)
  phone.tab.store(:local, "session-1", `{"proposals":["PORK"],"planned":[` + planned + "]}")
  phone.tab.reload()
  _ = phone.press("Plan")
  phone.expect_room_to_plan()
}

test "a phone's player can build a plan from hints without scrolling" {
  phone = open_screen(390, 700, 5)
  _ = phone.press("Plan")
  for _ in 0..4 {
    phone.expect_room_to_plan()
    _ = phone.press("Hint")
    _ = phone.press("Add to the plan")
  }

  expect steps.plan(phone.tab) == "DATE DOTE DOVE LOVE" and phone.shows_paper(css(".slate button"))
}

test "after a word from far down the list is added, the first row is in sight" {
  phone = open_screen(390, 700, 5)
  _ = phone.press("Plan")
  add(phone.tab, "RATE")
  phone.expect_room_to_plan()
}

test "on a short phone, pressing Plan and adding a word each leave the banners and a row in sight" {
  (width, height) = each((375, 553), (360, 619), (320, 568))
  phone = open_screen(width, height, 1)
  _ = phone.press("Plan")
  expect phone.shows_banners() and ["CORK", "WORD"].all(word => phone.shows_paper(word))
  phone.press_twice("CORK")
  expect phone.shows_banners() and ["FORK", "COOK", "CORD"].all(word => phone.shows_paper(word))
}

test "adding a word leaves the plan in sight too, where there's room for it" {
  phone = open_screen(390, 700, 1)
  _ = phone.press("Plan")
  phone.press_twice("CORK")
  expect phone.shows_banners() and ["FORK", "COOK", "CORD"].all(word => phone.shows_paper(word))
  expect text_of(phone.tab, ".slate li") == "WORK CORK" and phone.shows_paper(css(".slate li"))
}

// The phones are the corners of README.md's limits, and two between them. Session 6 has the tallest
// slate, and 5 the longest lists of words.
test "on any phone, Plan and each added word scroll just far enough to show a row of words" {
  set_time_limit(180s)
  (width, height) = each((320, 550), (430, 550), (375, 600), (500, 620), (390, 700), (320, 900))
  session = each(5, 6)
  phone = open_screen(width, height, session)
  var rng = random.new(width + height + session)
  for _ in 0..2 {
    drawn = draw_plan(session, edit rng, (_, _) => true)
    var so_far = Plan(drawn.sitting, drawn.chain[..rng.below(drawn.chain.size / 2 + 1)])
    start_with(phone, session, so_far)
    start = F64(rng.below(2) * 40)
    phone.scroll_to(start)
    _ = phone.press("Plan")
    phone.expect_room_to_plan()
    phone.expect_the_least_scroll(start)
    for word in drawn.chain[so_far.chain.size..] {
      expect so_far.add(word)
      if not so_far.can_grow() { break }
      phone.tab.click(word)
      phone.scroll_to(F64(rng.below(500)))
      before = phone.scrolled()
      _ = phone.press("Add to the plan")
      phone.expect_room_to_plan()
      phone.expect_the_least_scroll(before)
    }

    phone.tab.click("Plan")
  }
}

test "adding a word on a tall tablet doesn't scroll, since the next words are in sight" {
  tablet = open_screen(820, 1180, 5)
  _ = tablet.press("Plan")
  for (added, row) in [("DATE", after_date), ("DOTE", after_dote)] {
    tablet.press_twice(added)
    expect tablet.scrolled() == 0.0
    expect tablet.shows_banners() and row.all(word => tablet.shows_paper(word))
  }
}

test "adding a hinted word on a tablet leaves the banners and the next words in sight" {
  tablet = open_screen(768, 1024, 5)
  _ = tablet.press("Plan")
  for row in [after_date, after_dote] {
    _ = tablet.press("Hint")
    _ = tablet.press("Add to the plan")
    expect tablet.shows_banners() and row.all(word => tablet.shows_paper(word))
  }
}

test "adding a word on a laptop leaves Plan, Hint and the next words in sight" {
  laptop = open_screen(1280, 720, 5)
  _ = laptop.press("Plan")
  laptop.press_twice("DATE")
  expect laptop.scrolled() == 0.0 and after_date.all(word => laptop.shows_paper(word))
  expect laptop.shows_plan_button() and laptop.shows("Hint", ".tapestry, .speaker")
}

// The windows are those just outside a phone's limits, and each other layout, tall and short.
test "off a phone too, however a word is added, the page scrolls just as far as the first row needs" {
  set_time_limit(180s)
  (width, height) =
    each((375, 549), (500, 619), (501, 900), (768, 1024), (844, 390), (956, 400), (1280, 720))
  window = open_screen(width, height, 5)
  var rng = random.new(width + height)
  window.tab.click("Plan")
  for input in Input.all {
    for uses_button in [false, true] {
      var drawn = draw_plan(5, edit rng, (_, _) => true)
      while drawn.chain.is_empty() or not drawn.can_grow() {
        drawn = draw_plan(5, edit rng, (_, _) => true)
      }

      start_with(window, 5, Plan(drawn.sitting, drawn.chain[..drawn.chain.size - 1]))
      window.tab.click(drawn.last_word())
      target = if uses_button { "Add to the plan" } else { Text(drawn.last_word()) }
      window.tab.focus(target)
      loop {
        window.scroll_to(F64(rng.below(1200)))
        if uses_button or input == :keyboard or window.shows_paper(target) { break }
      }

      // This step may scroll to its target, as a player might.
      if input == :mouse { window.tab.point_at(target, 20.0, 20.0) }
      before = window.scrolled()
      match input {
        :finger => _ = window.press(target)
        :mouse => {
          window.tab.pointer_down()
          window.tab.pointer_up()
        }
        :keyboard => window.tab.press("enter")
      }

      expect steps.plan(window.tab) == drawn.chain.join(" ")
      window.expect_the_least_scroll(before)
    }
  }
}

test "off a phone, a row of words that's only just in sight is left where it is" {
  (width, height) = each((683, 640), (1280, 480))
  window = open_screen(width, height, 5)
  window.tab.click("Plan")
  add(window.tab, "DATE")
  row = window.tab.bounding_box("FATE")
  just_enough = (window.scrolled() + row.y + row.height - window.lower_edge()).ceil()
  steps.strike_after(window.tab, "HATE")
  window.tab.click("DATE")
  window.scroll_to(just_enough)

  // In the wide window, the button's lower edge is just off the screen.
  button = window.tab.bounding_box("Add to the plan")
  expect button.y + button.height < F64(height + 1)
  window.press_at(button)
  expect window.shows_paper("FATE") and window.scrolled() == just_enough
}
