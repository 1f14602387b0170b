// Whatever part of the field is in sight when a vote is called stays in sight.
import random
import test_tabs { css, wait }
import ../steps { add, call_vote, text_of, vote_by_hand }
import ./drawn { windows }
import ./screen { Screen, open_screen }

with test_tabs

// The part of the field that's in sight, from and to so many pixels below its top.
fn Screen.field_in_sight(self) -> (F64, F64) {
  top = @tab.bounding_box(css(".tapestry")).y
  part = @part_shown(css(".tapestry"), ".speaker")
  (part.y - top, part.y + part.height - top)
}

// Presses `target` by a key, which works wherever the page is scrolled, and watches its votes.
fn Screen.expect_a_steady_field(self, target: Str, votes: Int, edit rng: random.Rng) {
  @tab.focus(target)
  @scroll_to(F64(rng.choice([0, rng.below(500), 2000]) else 0))
  (from, to) = @field_in_sight()
  @tab.press("enter")
  for _ in 0..votes * 3 {
    wait(900ms)
    (now_from, now_to) = @field_in_sight()

    // The browser scrolls by whole pixels.
    expect from == to or (now_from <= from + 1.0 and now_to >= to - 1.0)
  }
}

test "a vote on a tablet leaves the banners and the count in sight, and a win moves nothing" {
  set_time_limit(120s)
  (width, height) = each((768, 1024), (820, 1180))
  tablet = open_screen(width, height, 5, has_touch: each(true, false))
  tablet.press_twice("DATE")
  wait(1s)
  expect tablet.shows_banners() and tablet.shows(css(".side"), ".speaker")
  expect text_of(tablet.tab, ".side") == "NOES 4 AYES 5"
  tablet.press_twice("DOTE")
  wait(1s)
  expect tablet.shows_banners() and steps.law(tablet.tab) == "DOTE"
  vote_by_hand(tablet.tab, "DOVE")
  call_vote(tablet.tab, "LOVE")
  before = tablet.tab.bounding_box(css(".tapestry"))
  wait(2s)
  expect tablet.tab.is_focused(css(".speaker"))
  expect tablet.tab.bounding_box(css(".tapestry")) == before
}

// GATE is defeated, and the rest carry.
test "however a vote is called and ends, the part of the field that was in sight still is" {
  set_time_limit(180s)
  (width, height) = each(windows)
  window = open_screen(width, height, 5)
  var rng = random.new(width + height)
  for planned in ["DOTE DOVE", "DOTE DOVE LOVE"] {
    window.expect_a_steady_field("Why not just ask for LOVE?", 1, edit rng)
    for word in ["GATE", "DATE"] {
      window.tab.click(word)
      window.expect_a_steady_field(
        if rng.chance(0.5) { word } else { "Call the vote" },
        1,
        edit rng,
      )
    }

    window.tab.click("Plan")
    add(window.tab, planned)
    window.expect_a_steady_field("Put the plan", planned.words().list().size, edit rng)
    expect planned.ends_with(steps.law(window.tab))
    window.tab.click("Start again")
  }
}

// HAVE has fewer amendments than HATE.
test "a page that gets shorter doesn't push the field out of a short, wide window" {
  window = open_screen(1280, 420, 5)
  window.tab.click("HAVE")
  window.scroll_to(300.0)
  before = window.field_in_sight()
  window.tab.press("enter")
  wait(2s)
  expect steps.law(window.tab) == "HAVE" and window.scrolled() < 300.0
  expect (window.field_in_sight().0 - before.0).abs() < 1.0
}
