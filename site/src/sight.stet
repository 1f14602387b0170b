// Keeps things in sight, clear of whatever sticks to the window's edges.
import browser
import page

// In these windows chamber.css sticks the Speaker to the bottom, over the papers.
const pinned_speaker = "(max-width: 940px)"

// In these it also pins the field to the top, so a scroll keeps the banners in sight.
const pinned_field = "(max-width: 500px) and (min-height: 620px)"

// In these the whole field stays in sight beside the papers.
const field_alongside = "(min-width: 941px) and (min-height: 582px)"

// This leaves room for the ring round a focused button.
const clearance = 4.0

// Plan may have been half hidden, and once planning is off it's no longer pinned under the field.
pub action show_plan_button() {
  restart if running

  await next_draw()
  show(".tools button", below: [".tapestry"])
}

// Keeps the field where it is through the changes that are about to be drawn, in any window where
// they could take some of it out of sight.
pub action hold_field() {
  restart if running

  if Window.matches_media(pinned_field) or Window.matches_media(field_alongside) { return }
  (scrolled, top) = (window.scroll_y, box_of(".tapestry").y)
  await next_draw()

  // The browser scrolls to whatever gets the focus, and the page's end can push the field up.
  window.scroll_to(top: scrolled)
  window.scroll_by(top: box_of(".tapestry").y - top)
}

// On a phone, the slate pushes the words down behind the Speaker as it appears and as it grows.
pub fn show_first_row() {
  if Window.matches_media(pinned_field) { Window.scroll_into_view("loathers-0") }
}

// Scrolls no further than it takes to show the first match of `selector`, or its top if it's too
// tall. On a phone, the matches of `below` are pinned over it.
fn show(selector: Str, below: [Str]) {
  if not Window.matches_media(pinned_speaker) {
    document.element(selector).scroll_into_view(block: :nearest)
    return
  }

  // The Speaker's height depends on what's being said, so scroll padding couldn't be exact.
  (box, speaker) = (box_of(selector), box_of(".speaker"))
  top = if Window.matches_media(pinned_field) {
    below.sum(cover => box_of(cover).height)
  } else {
    0.0
  }

  hidden = box.y + box.height + clearance - speaker.y
  window.scroll_by(top: min(max(hidden, 0.0), box.y - clearance - top))
}

fn box_of(selector: Str) -> page.Rect {
  page.rect(selector) else panic("{selector} is on the page")
}
