// Keeps things in sight, clear of whatever sticks to the window's edges.
import browser
import page

// In these windows chamber.css sticks the Speaker to the bottom, over the papers.
const pinned_speaker = "(max-width: 940px)"

// In these it also pins the field to the top, so a scroll keeps the banners in sight.
const pinned_field =
  "(max-width: 500px) and (min-height: 620px), (max-width: 430px) and (min-height: 550px)"

// In these the whole field stays in sight beside the papers.
const field_alongside = "(min-width: 941px) and (min-height: 582px)"

// This leaves room for the ring round a focused button.
const clearance = 4.0

// Chromium gives a tap to a button that's up to this many pixels away.
const finger_reach = 16.0

// Each part of the papers that may have to be shown or measured, and what's pinned over it on a
// phone.
pub table Part     | selector: Str                | is_under_tools: Bool {
  plan_button      | ".tools button"              | false
  hint_button      | ".tools button:nth-child(2)" | false
  take_back_button | ".tools button:nth-child(3)" | false
  slate            | ".slate"                     | true
  put_button       | ".put"                       | true
  planned_words    | ".slate ol"                  | true
  first_row        | ".offer"                     | true
}

// Plan may have been half hidden, and once planning is off it's no longer pinned under the field.
pub action show_plan_button() {
  restart if running

  await next_draw()
  show(:plan_button)
}

// A short window may not have room for the whole slate, and then shows at least `above_all`.
pub action show_plan(above_all: Part) {
  restart if running

  await next_draw()
  show(:slate)
  show(above_all)
}

// Shows the plan's words, as far as it can without bringing them under the finger on `pressed`.
pub action show_plan_clear_of(pressed: Part) {
  restart if running

  spot = box_of(pressed.selector)
  await next_draw()
  show(:slate)
  show(:planned_words)
  window.scroll_by(top: distance_to_clear(spot, pressed))
}

// On a phone, the slate pushes the words down behind the Speaker as it appears.
pub action make_room_to_plan(with_plan: Bool) {
  restart if running

  if not Window.matches_media(pinned_field) { return }
  await draw_without_scrolling()
  show(:first_row)
  if with_plan { show(:planned_words) }
}

// Any further scroll would take the banners away, or Plan and Hint. A phone has those pinned, and
// keeps the row's clearance as well.
pub action show_first_row() {
  restart if running

  await draw_without_scrolling()
  if Window.matches_media(pinned_field) or not is_in_sight(:first_row) {
    window.scroll_by(top: distance_to(:first_row))
  }
}

// Keeps the field where it is through the changes that are about to be drawn, in any window where
// they could take some of it out of sight.
pub action hold_field() {
  restart if running

  if Window.matches_media(pinned_field) or Window.matches_media(field_alongside) { return }
  top = box_of(".tapestry").y
  await draw_without_scrolling()

  // If the page has got shorter, its end may have pushed the field up.
  window.scroll_by(top: box_of(".tapestry").y - top)
}

// The browser scrolls to whatever gets the focus, and this undoes that before it's seen.
fn draw_without_scrolling() {
  scrolled = window.scroll_y
  await next_draw()
  window.scroll_to(top: scrolled)
}

// The part may have gone, if another tab has just changed the game.
fn show(part: Part) {
  if Window.matches_media(pinned_speaker) {
    window.scroll_by(top: distance_to(part))
  } else {
    document.query_selector(part.selector)?.scroll_into_view(block: :nearest)
  }
}

// How far down the page has to scroll to show `part`, or its top if it's too tall.
fn distance_to(part: Part) -> F64 {
  box = page.rect(part.selector) else return 0.0
  (top, bottom) = room_for(part)
  overhang = box.y + box.height + clearance - bottom
  min(max(overhang, 0.0), box.y - clearance - top)
}

// How far down the page has to scroll to take the slate's buttons out of reach of `spot`. Going
// past it shows the whole slate, and going back keeps `pressed` in sight. The words matter most.
fn distance_to_clear(spot: page.Rect, pressed: Part) -> F64 {
  // While the row that was pressed is still there, a second press can't get through to the slate.
  tools = box_of(".tools")
  if spot.y + spot.height <= tools.y + tools.height { return 0.0 }

  (left, right) = (spot.x - finger_reach, spot.x + spot.width + finger_reach)
  (top, bottom) = (spot.y - finger_reach, spot.y + spot.height + finger_reach)
  in_line = document.query_selector_all(".slate button")
    .map(button => button.get_bounding_client_rect())
    .filter(box => box.right > left and box.left < right)
  if not in_line.any(box => box.bottom > top and box.top < bottom) { return 0.0 }

  past = in_line[in_line.size - 1].bottom - top
  back = in_line[0].top - bottom
  if not is_in_sight(:planned_words, after_scrolling: past) { return back }
  if is_in_sight(pressed, after_scrolling: past) { return past }
  if is_in_sight(:planned_words, after_scrolling: back) { back } else { past }
}

fn is_in_sight(part: Part, after_scrolling: F64 = 0.0) -> Bool {
  box = page.rect(part.selector) else return false
  (top, bottom) = room_for(part)
  top <= box.y - after_scrolling <= bottom - box.height
}

// The heights in the window between which nothing covers `part`. The Speaker's height depends on
// what's being said, so scroll padding couldn't be exact.
fn room_for(part: Part) -> (F64, F64) {
  if not Window.matches_media(pinned_speaker) { return (0.0, F64(Window.size().1)) }

  var top = 0.0
  if Window.matches_media(pinned_field) {
    top = box_of(".tapestry").height
    if part.is_under_tools { top += box_of(".tools").height }
  }

  (top, box_of(".speaker").y)
}

fn box_of(selector: Str) -> page.Rect {
  page.rect(selector) else panic("{selector} is always on the page")
}
