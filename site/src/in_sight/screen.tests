// Steps for the tests in this folder, which has a file for each rule about what's in sight. A click
// would scroll to its target, and these don't. They measure the page by sums of their own, so that
// a slip in the page's can't hide.
import test_tabs { BoundingBox, BrowserTab, css, open_blank_tab, wait }
import ../steps { add }

// This session's address opens No. 1, under a notice that takes some of the room.
pub const no_such_session = 0

// A touch screen gets taller buttons. It's pressed with a finger, and any other with a mouse.
pub data Screen { tab: BrowserTab, width: Int, height: Int, has_touch: Bool }

pub fn open_screen(width: Int, height: Int, session: Int, has_touch: Bool = true) -> Screen {
  tab = open_blank_tab()
  if has_touch { tab.add_touch_screen() }
  tab.resize(width, height)
  tab.set_frame_rate(10)
  tab.visit("/?session={session}")
  Screen { tab, width, height, has_touch }
}

// Plans the words in session 1, and reloads, which switches planning off.
pub fn reload_with_plan(planned: Str, width: Int = 390, height: Int = 700) -> Screen {
  window = open_screen(width, height, 1)
  window.tab.click("Plan")
  add(window.tab, planned)
  window.tab.reload()

  // The browser goes back to where the page was scrolled.
  window.scroll_to(0.0)
  window
}

// These sizes are from README.md, and not from viewport.stet or chamber.css, which they check.
pub fn Screen.is_phone(self) -> Bool {
  (@width <= 500 and @height >= 620) or (@width <= 430 and @height >= 550)
}

// The heights in the window at which the plan and the words go out of sight.
pub fn Screen.upper_edge(self) -> F64 {
  if not @is_phone() { return 0.0 }
  @tab.bounding_box(css(".tapestry")).height + @tab.bounding_box(css(".tools")).height
}

pub fn Screen.lower_edge(self) -> F64 {
  if @width <= 940 { @tab.bounding_box(css(".speaker")).y } else { F64(@height) }
}

// Whether all of `target` is on the screen, and clear of each of `covers`.
pub fn Screen.shows(self, target: Str, covers: Str) -> Bool {
  (boxes, others) = (@tab.bounding_boxes(target), @tab.bounding_boxes(css(covers)))
  not boxes.is_empty() and boxes.all(box => {
    is_on_screen = box.x >= 0.0
      and box.x + box.width <= F64(@width)
      and box.y >= 0.0
      and box.y + box.height <= F64(@height)
    is_on_screen and not others.any(other => other.overlaps(box))
  })
}

pub fn Screen.shows_banners(self) -> Bool {
  @tab.count(css(".flag")) == 9 and @shows(css(".flag"), ".masthead, .notice, .tools, .speaker")
}

// This is for anything that passes behind the field, the buttons under it and the Speaker.
pub fn Screen.shows_paper(self, target: Str) -> Bool {
  @shows(target, ".tapestry, .tools, .speaker")
}

pub fn Screen.shows_plan_button(self) -> Bool { @shows("Plan", ".tapestry, .speaker") }

// The part of `target` that's on the screen and clear of `covers`, which lie right across it. It
// has no height if there's none.
pub fn Screen.part_shown(self, target: Str, covers: Str) -> BoundingBox {
  box = @tab.bounding_box(target)
  var top = max(box.y, 0.0), bottom = min(box.y + box.height, F64(@height))
  for cover in @tab.bounding_boxes(css(covers)).filter(cover => cover.overlaps(box)) {
    if cover.y <= top {
      top = max(top, cover.y + cover.height)
    } else {
      bottom = min(bottom, cover.y)
    }
  }

  BoundingBox { ..box, y: top, height: max(bottom - top, 0.0) }
}

pub fn Screen.scrolled(self) -> F64 { -@tab.bounding_box(css(".page")).y }

pub fn Screen.scroll_to(self, top: F64) { @tab.scroll_by(css(".page"), 0.0, top - @scrolled()) }

// Presses the middle of `spot`, whatever is there, and lets a second pass.
pub fn Screen.press_at(self, spot: BoundingBox) {
  page = @tab.bounding_box(css(".page"))
  (x, y) = (spot.x + spot.width / 2.0 - page.x, spot.y + spot.height / 2.0 - page.y)
  if @has_touch {
    @tab.finger_down(css(".page"), x, y)
    @tab.finger_up()
  } else {
    @tab.point_at(css(".page"), x, y)
    expect @tab.bounding_box(css(".page")) == page
    @tab.pointer_down()
    @tab.pointer_up()
  }

  wait(1s)
}

// Presses `target` where it is, which has to be in sight, and returns that spot.
pub fn Screen.press(self, target: Str) -> BoundingBox {
  expect @shows(target, ".tapestry")
  spot = @tab.bounding_box(target)
  @press_at(spot)
  spot
}

pub fn Screen.press_twice(self, word: Str) {
  expect @shows_paper(word)
  @press_at(@press(word))
}
