// Steps for the tests of what's in sight. A click would scroll to its target, and these don't.
import test_tabs { BoundingBox, BrowserTab, css, open_blank_tab, wait }

// A tab, and the size of its window.
pub data Screen { tab: BrowserTab, width: Int, height: Int }

pub fn open_screen(width: Int, height: Int, session: Int) -> Screen {
  tab = open_blank_tab()
  tab.add_touch_screen()
  tab.resize(width, height)
  tab.set_frame_rate(10)
  tab.visit("/?session={session}")
  Screen { tab, width, height }
}

// Whether all of `target` is on the screen, and clear of each of `covers`.
pub fn Screen.shows(self, target: Str, covers: Str) -> Bool {
  (boxes, others) = (@tab.bounding_boxes(target), @tab.bounding_boxes(css(covers)))
  not boxes.is_empty() and boxes.all(box => {
    is_on_screen = box.x >= 0.0
      and box.x + box.width <= F64(@width)
      and box.y >= 0.0
      and box.y + box.height <= F64(@height)
    is_on_screen and not others.any(other => other.overlaps(box))
  })
}

pub fn Screen.shows_banners(self) -> Bool {
  @tab.count(css(".flag")) == 9 and @shows(css(".flag"), ".masthead, .pinned, .speaker")
}

// This is for anything that passes behind the field, the buttons under it and the Speaker.
pub fn Screen.shows_paper(self, target: Str) -> Bool {
  @shows(target, ".tapestry, .tools, .speaker")
}

pub fn Screen.shows_plan_button(self) -> Bool { @shows("Plan", ".tapestry, .speaker") }

// The part of `target` that's on the screen and clear of `covers`, which lie right across it. It
// has no height if there's none.
pub fn Screen.part_shown(self, target: Str, covers: Str) -> BoundingBox {
  box = @tab.bounding_box(target)
  var top = max(box.y, 0.0), bottom = min(box.y + box.height, F64(@height))
  for cover in @tab.bounding_boxes(css(covers)).filter(cover => cover.overlaps(box)) {
    if cover.y <= top {
      top = max(top, cover.y + cover.height)
    } else {
      bottom = min(bottom, cover.y)
    }
  }

  BoundingBox { ..box, y: top, height: max(bottom - top, 0.0) }
}

pub fn Screen.scrolled(self) -> F64 { -@tab.bounding_box(css(".page")).y }

pub fn Screen.scroll_to(self, top: F64) { @tab.scroll_by(css(".page"), 0.0, top - @scrolled()) }

// Taps the middle of `spot`, whatever is there, and lets a second pass.
pub fn Screen.tap(self, spot: BoundingBox) {
  page = @tab.bounding_box(css(".page"))
  (x, y) = (spot.x + spot.width / 2.0, spot.y + spot.height / 2.0)
  @tab.finger_down(css(".page"), x - page.x, y - page.y)
  @tab.finger_up()
  wait(1s)
}

// Taps `target` where it is, and returns that spot.
pub fn Screen.press(self, target: Str) -> BoundingBox {
  spot = @tab.bounding_box(target)
  @tap(spot)
  spot
}
