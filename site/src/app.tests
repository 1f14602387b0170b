import test_tabs { css, open_tab }
import ./steps { put, work_to_play }

with test_tabs

test "the page fits a small phone from the first screen to the last" {
  tab = open_tab("/")
  tab.resize(320, 640)
  expect not tab.overflows_horizontally(css("html"))
  put(tab, work_to_play)
  expect not tab.overflows_horizontally(css("html"))
  tab.click("Sessions")
  expect not tab.overflows_horizontally(css("dialog"))
}

test "the Speaker is in sight on a laptop without scrolling" {
  tab = open_tab("/")
  tab.resize(1280, 640)
  speaker = tab.bounding_box(css(".speaker"))
  expect speaker.y + speaker.height <= 640.0
}

test "a word that's reached by Tab isn't behind the Speaker in a small window" {
  tab = open_tab("/?session=5")
  tab.resize(800, 600)
  tab.focus("Hint")
  while not tab.is_focused("RATE") { tab.press("tab") }
  expect not tab.bounding_box("RATE").overlaps(tab.bounding_box(css(".speaker")))
}

test "no order of presses makes the page panic" {
  set_time_limit(180s)
  open_tab("/").run_random_steps(150)
}
