// Whichever button has the focus is in sight.
import test_tabs { css }
import ../steps { add, text_of, vote_by_hand }
import ./screen { Screen, open_screen }

with test_tabs

// Tabs from the masthead to the page's last button and back, and returns the buttons that had the
// focus while they weren't wholly in sight.
fn Screen.hidden_stops(self) -> List<Text> {
  var hidden = List<Text>()
  buttons = @tab.count(css("main button:enabled"))
  @tab.focus("Sound")
  for key in List.filled(buttons, "tab") + List.filled(buttons - 1, "shift+tab") {
    @tab.press(key)
    box = @tab.bounding_box(css("main button:focus"))
    is_covered = @tab.count(css(".papers :focus")) > 0
      and @tab.bounding_boxes(css(".tapestry, .speaker, .tools:not(:focus-within)"))
        .any(cover => cover.overlaps(box))

    // The browser scrolls by whole pixels.
    if box.y < -1.0 or box.y + box.height > F64(@height + 1) or is_covered {
      hidden.push(text_of(@tab, ":focus"))
    }
  }

  hidden
}

test "a word that's reached by Tab isn't behind the Speaker in a small window" {
  window = open_screen(800, 600, 5, has_touch: false)
  window.tab.focus("Hint")
  while not window.tab.is_focused("RATE") { window.tab.press("tab") }
  expect window.shows_paper("RATE")
}

// Each layout is tried in short windows. The page is at its longest when there are many words to
// choose from, as there are for HATE, and after a win.
test "whichever button has the focus is in sight" {
  set_time_limit(120s)
  (width, height) = each(
    (320, 640),
    (500, 620),
    (375, 553),
    (430, 550),
    (375, 500),
    (844, 390),
    (956, 400),
    (1280, 640),
  )
  window = open_screen(width, height, 5, has_touch: false)
  expect window.hidden_stops() == []
  vote_by_hand(window.tab, "DATE DOTE DOVE LOVE")
  expect window.hidden_stops() == []
}

test "whichever button has the focus is in sight while planning" {
  set_time_limit(120s)
  (width, height) = each((320, 640), (500, 620), (430, 550), (844, 390))
  window = open_screen(width, height, 5, has_touch: false)
  window.tab.click("Plan")
  add(window.tab, "GATE DATE")
  expect window.hidden_stops() == []
}
