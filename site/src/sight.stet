// Keeps things in sight, clear of whatever sticks to the window's edges.
import browser
import page

// In these windows chamber.css sticks the Speaker to the bottom, over the papers.
const pinned_speaker = "(max-width: 940px)"

// In these it also pins the field to the top, so a scroll keeps the banners in sight.
const pinned_field =
  "(max-width: 500px) and (min-height: 620px), (max-width: 430px) and (min-height: 550px)"

// In these the whole field stays in sight beside the papers.
const field_alongside = "(min-width: 941px) and (min-height: 582px)"

// This leaves room for the ring round a focused button.
const clearance = 4.0

// Each part of the papers that may have to be shown, and what's pinned over it on a phone.
pub table Part  | selector: Str   | is_under_tools: Bool {
  plan_button   | ".tools button" | false
  slate         | ".slate"        | true
  put_button    | ".put"          | true
  planned_words | ".slate ol"     | true
  first_row     | ".offer"        | true
}

// Plan may have been half hidden, and once planning is off it's no longer pinned under the field.
pub action show_plan_button() {
  restart if running

  await next_draw()
  show(:plan_button)
}

// A short window may not have room for the whole slate, and then shows at least `above_all`.
pub action show_plan(above_all: Part) {
  restart if running

  await next_draw()
  show(:slate)
  show(above_all)
}

// On a phone, the slate pushes the words down behind the Speaker as it appears and as it grows.
pub action show_first_row(with_plan: Bool = false) {
  restart if running

  if not Window.matches_media(pinned_field) { return }
  await draw_without_scrolling()
  show(:first_row)
  if with_plan { show(:planned_words) }
}

// Keeps the field where it is through the changes that are about to be drawn, in any window where
// they could take some of it out of sight.
pub action hold_field() {
  restart if running

  if Window.matches_media(pinned_field) or Window.matches_media(field_alongside) { return }
  top = box_of(".tapestry").y
  await draw_without_scrolling()

  // If the page has got shorter, its end may have pushed the field up.
  window.scroll_by(top: box_of(".tapestry").y - top)
}

// The browser scrolls to whatever gets the focus, and this undoes that before it's seen.
fn draw_without_scrolling() {
  scrolled = window.scroll_y
  await next_draw()
  window.scroll_to(top: scrolled)
}

// The part may have gone, if another tab has just changed the game.
fn show(part: Part) {
  if Window.matches_media(pinned_speaker) {
    window.scroll_by(top: distance_to(part))
  } else {
    document.query_selector(part.selector)?.scroll_into_view(block: :nearest)
  }
}

// How far down the page has to scroll to show `part`, or its top if it's too tall. The Speaker's
// height depends on what's being said, so scroll padding couldn't be exact.
fn distance_to(part: Part) -> F64 {
  box = page.rect(part.selector) else return 0.0
  var top = 0.0
  if Window.matches_media(pinned_field) {
    top = box_of(".tapestry").height
    if part.is_under_tools { top += box_of(".tools").height }
  }

  overhang = box.y + box.height + clearance - box_of(".speaker").y
  min(max(overhang, 0.0), box.y - clearance - top)
}

fn box_of(selector: Str) -> page.Rect {
  page.rect(selector) else panic("{selector} is always on the page")
}
