// What a fresh session shows, before anything is pressed or scrolled.
import test_tabs { css }
import ./screen { no_such_session, open_screen }

with test_tabs

// Session 9's rows are known by hand. The others have the longest title, the widest words, and a
// notice as well as the most motions.
test "a phone opens on nine legible banners and two whole rows of words" {
  set_time_limit(120s)
  session = each(9, 20270108, 35140, no_such_session)
  phone = open_screen(390, 700, session, has_touch: each(false, true))
  expect phone.shows_banners() and phone.shows(css(".flag"), ".papers")

  // A line of type is about 1.15 times as tall as its size.
  expect phone.tab.bounding_boxes(css(".points")).all(box => box.height >= 9.0 * 1.15)
  rows = css(".offer:nth-of-type(-n+2)")
  expect phone.shows_paper(rows)
  if session == 9 {
    expect phone.tab.texts(rows).map(text => text.first_bytes(4))
      == ["DING", "PING", "KIND", "KINK"]
  }
}

test "the Speaker is in sight on a laptop without scrolling" {
  laptop = open_screen(1280, 640, 1, has_touch: false)
  expect laptop.shows(css(".speaker"), ".masthead, .papers")
}
