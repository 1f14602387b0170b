// Measures and scrolls the page, allowing for whatever sticks to the window's edges. sight.stet
// decides what to show.
import browser
import page

// In these windows the Speaker sticks to the bottom, over the papers. chamber.css and app.css have
// the same query.
const narrow_window = "(max-width: 940px)"

// In these the field is also pinned to the top, so a scroll keeps the banners in sight. chamber.css
// has the same query, and README.md gives its sizes.
const phone =
  "(max-width: 500px) and (min-height: 620px), (max-width: 430px) and (min-height: 550px)"

// These are all the windows that aren't narrow, and that are tall enough to keep the whole field in
// sight beside the papers. app.css shrinks the field to fit, but not below 406 pixels, and the rest
// of the page needs another 176.
const field_alongside = "(min-width: 941px) and (min-height: 582px)"

// This leaves room for the ring round a focused button.
const clearance = 4.0

// Chromium gives a tap to a button that's up to this many pixels away.
const finger_reach = 16.0

// Each part of the papers that may have to be shown or measured, and what's pinned over it on a
// phone.
pub table Part     | selector: Str | is_under_tools: Bool {
  plan_button      | "#plan"       | false
  hint_button      | "#hint"       | false
  take_back_button | "#take-back"  | false
  slate            | ".slate"      | true
  put_button       | ".put"        | true
  planned_words    | ".slate ol"   | true
  first_row        | ".offer"      | true
}

// How far down the page has to scroll to put the slate's buttons above a spot, or below it.
pub data WaysToClear { above: F64, below: F64 }

pub fn is_phone() -> Bool { Window.matches_media(phone) }

// Whether all of the field stays in sight, however the page is scrolled.
pub fn is_field_pinned() -> Bool { is_phone() or Window.matches_media(field_alongside) }

pub fn field_top() -> F64 { box_of(".tapestry").y }
pub fn spot_of(button: Part) -> page.Rect { box_of(button.selector) }
pub fn scroll_by(distance: F64) { window.scroll_by(top: distance) }

// The browser scrolls to whatever gets the focus, and this undoes that before it's seen.
pub fn draw_without_scrolling() {
  scrolled = window.scroll_y
  await next_draw()
  window.scroll_to(top: scrolled)
}

// Scrolls as little as will show `part`, which may have gone if another tab has changed the game.
pub fn show(part: Part) {
  if Window.matches_media(narrow_window) {
    // The browser doesn't know what's pinned over the papers. Scroll padding can't tell it exactly,
    // since the Speaker's height depends on what's being said.
    scroll_by(distance_to(part))
  } else {
    // Nothing covers them here, so the browser can do it. It leaves no clearance.
    document.query_selector(part.selector)?.scroll_into_view(block: :nearest)
  }
}

// How far down the page has to scroll to show `part`, or its top if it's too tall.
pub fn distance_to(part: Part) -> F64 {
  box = page.rect(part.selector) else return 0.0
  (top, bottom) = room_for(part)
  overhang = box.y + box.height + clearance - bottom
  min(max(overhang, 0.0), box.y - clearance - top)
}

pub fn is_in_sight(part: Part, after_scrolling: F64 = 0.0) -> Bool {
  box = page.rect(part.selector) else return false
  (top, bottom) = room_for(part)
  top <= box.y - after_scrolling <= bottom - box.height
}

// Returns none if the slate's buttons are already out of reach of a press on `spot`.
pub fn ways_to_clear(spot: page.Rect) -> WaysToClear? {
  // While the row that was pressed is still there, a second press can't get through to the slate.
  tools = box_of(".tools")
  if spot.y + spot.height <= tools.y + tools.height { return none }

  (left, right) = (spot.x - finger_reach, spot.x + spot.width + finger_reach)
  (top, bottom) = (spot.y - finger_reach, spot.y + spot.height + finger_reach)
  in_line = document.query_selector_all(".slate button")
    .map(button => button.get_bounding_client_rect())
    .filter(box => box.right > left and box.left < right)
  if not in_line.any(box => box.bottom > top and box.top < bottom) { return none }

  WaysToClear { above: in_line[in_line.size - 1].bottom - top, below: in_line[0].top - bottom }
}

// The heights in the window between which nothing covers `part`.
fn room_for(part: Part) -> (F64, F64) {
  if not Window.matches_media(narrow_window) { return (0.0, F64(Window.size().1)) }

  var top = 0.0
  if is_phone() {
    top = box_of(".tapestry").height
    if part.is_under_tools { top += box_of(".tools").height }
  }

  (top, box_of(".speaker").y)
}

fn box_of(selector: Str) -> page.Rect {
  page.rect(selector) else panic("{selector} is always on the page")
}
