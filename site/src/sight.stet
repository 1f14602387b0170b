// Keeps things in sight, clear of whatever sticks to the window's edges.
import browser
import page

// In these windows chamber.css sticks the Speaker to the bottom, over the papers.
const pinned_speaker = "(max-width: 940px)"

// In these it also pins the field to the top, so a scroll keeps the banners in sight.
const pinned_field = "(max-width: 500px) and (min-height: 620px)"

// This leaves room for the ring round a focused button.
const clearance = 4.0

// Plan may have been half hidden, and once planning is off it's no longer pinned under the field.
pub action show_plan_button() {
  restart if running

  await next_draw()
  show(".tools button", below: [".tapestry"])
}

// On a phone, the slate pushes the words down behind the Speaker as it appears and as it grows.
pub fn show_first_row() {
  if Window.matches_media(pinned_field) { Window.scroll_into_view("loathers-0") }
}

// Scrolls no further than it takes to show the first match of `selector`, or its top if it's too
// tall. On a phone, the matches of `below` are pinned over it.
fn show(selector: Str, below: [Str]) {
  if not Window.matches_media(pinned_speaker) {
    document.element(selector).scroll_into_view(block: :nearest)
    return
  }

  // The Speaker's height depends on what's being said, so scroll padding couldn't be exact.
  (box, speaker) = (box_of(selector), box_of(".speaker"))
  top = if Window.matches_media(pinned_field) {
    below.sum(cover => box_of(cover).height)
  } else {
    0.0
  }

  hidden = box.y + box.height + clearance - speaker.y
  window.scroll_by(top: min(max(hidden, 0.0), box.y - clearance - top))
}

fn box_of(selector: Str) -> page.Rect {
  page.rect(selector) else panic("{selector} is on the page")
}
