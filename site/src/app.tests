import test_tabs { BrowserTab, css, open_blank_tab, open_tab, wait }
import ./in_sight/screen { Screen }
import ./steps { add, call_vote, open_and_plan, plan, text_of, vote_by_hand, work_to_play }

with test_tabs

test "the page fits a small phone from the first screen to the last" {
  tab = open_tab("/")
  tab.resize(320, 640)
  expect not tab.overflows_horizontally(css("html"))
  vote_by_hand(tab, work_to_play)
  expect not tab.overflows_horizontally(css("html"))
  tab.click("Sessions")
  expect not tab.overflows_horizontally(css("dialog"))
}

// Returns the widths of window at which something in `part` spills out of its box, is cut off or
// has to be scrolled to. They include a few phones, and both sides of each change of layout.
fn cramped_widths(tab: BrowserTab, part: Str) -> List<Int> {
  // On a phone the floor has no box, and what's on it reaches past the chamber to the page's edges.
  // A dialog's Close button hangs into its margin.
  exempt = ".sr-only, svg *, .floor, .chamber, .sheet, .sheet > header"
  boxes = css("html, {part}, {part} :not({exempt})")
  [320, 340, 360, 375, 390, 412, 430, 500, 501, 600, 601, 940, 941, 1280].filter(width => {
    tab.resize(width, 800)
    tab.overflows_horizontally(boxes)
  })
}

// WHEY to WHOM has about the widest words of any session.
test "nothing is cut off or scrolls sideways, on any screen and at any width" {
  set_time_limit(120s)
  (session, proposals) = each((5, "GATE DATE DOTE DOVE LOVE"), (35140, "WHET WHAT WHAM WHOM"))
  tab = open_tab("/?session={session}")
  expect cramped_widths(tab, ".page") == []
  vote_by_hand(tab, proposals)
  expect cramped_widths(tab, ".page") == []
  for paper in ["Sessions", "How to play"] {
    tab.click(paper)
    expect cramped_widths(tab, "dialog") == []
    tab.click("Close")
  }
}

test "nothing is cut off or scrolls sideways with a long plan, or a notice" {
  set_time_limit(120s)
  (session, planned) = each(
    ("horse", "WORM WARM WARD WORD CORD CORK COOK COOP CLOP PLOP"),
    ("35140", "WHET WHAT WHAM"),
  )
  tab = open_tab("/?session={session}")
  tab.click("Plan")
  add(tab, planned)
  expect cramped_widths(tab, ".page") == []
}

test "the Speaker is in sight on a laptop without scrolling" {
  tab = open_tab("/")
  tab.resize(1280, 640)
  speaker = tab.bounding_box(css(".speaker"))
  expect speaker.y + speaker.height <= 640.0
}

// A touch screen gets taller buttons.
fn open_on_a_phone(session: Str, has_touch: Bool) -> BrowserTab {
  tab = open_blank_tab()
  if has_touch { tab.add_touch_screen() }
  tab.resize(390, 700)
  tab.visit("/?session={session}")
  tab
}

fn is_in_sight(tab: BrowserTab, target: Str, covers: Str) -> Bool {
  Screen { tab, width: 390, height: 700, has_touch: true }.shows(target, covers)
}

// Besides the ticket's own, these have the longest title, the widest words, and a notice as well as
// the most motions.
test "a phone opens on nine legible banners and two whole rows of words" {
  set_time_limit(120s)
  session = each("9", "20270108", "35140", "horse")
  tab = open_on_a_phone(session, each(false, true))
  expect tab.count(css(".flag")) == 9
    and is_in_sight(tab, css(".flag"), ".masthead, .notice, .papers, .speaker")

  // A line of type is about 1.15 times as tall as its size.
  expect tab.bounding_boxes(css(".points")).all(box => box.height >= 9.0 * 1.15)
  rows = css(".offer:nth-of-type(-n+2)")
  expect is_in_sight(tab, rows, ".tapestry, .speaker")
  if session == "9" {
    expect tab.texts(rows).map(text => text.first_bytes(4)) == ["DING", "PING", "KIND", "KINK"]
  }
}

test "a word that's reached by Tab isn't behind the Speaker in a small window" {
  tab = open_tab("/?session=5")
  tab.resize(800, 600)
  tab.focus("Hint")
  while not tab.is_focused("RATE") { tab.press("tab") }
  expect not tab.bounding_box("RATE").overlaps(tab.bounding_box(css(".speaker")))
}

// Tabs from the masthead to the page's last button and back, and returns the buttons that had the
// focus while they weren't wholly in sight.
fn hidden_stops(tab: BrowserTab, height: Int) -> List<Text> {
  var hidden = List<Text>()
  buttons = tab.count(css("main button:enabled"))
  tab.focus("Sound")
  for key in List.filled(buttons, "tab") + List.filled(buttons - 1, "shift+tab") {
    tab.press(key)
    box = tab.bounding_box(css("main button:focus"))
    is_covered = tab.count(css(".papers :focus")) > 0
      and tab.bounding_boxes(css(".tapestry, .speaker, .tools:not(:focus-within)"))
        .any(cover => cover.overlaps(box))

    // The browser scrolls by whole pixels.
    if box.y < -1.0 or box.y + box.height > F64(height + 1) or is_covered {
      hidden.push(text_of(tab, ":focus"))
    }
  }

  hidden
}

// Each layout is tried in short windows. The page is at its longest when there are many words to
// choose from, as there are for HATE, and after a win.
test "whichever button has the focus is in sight" {
  set_time_limit(120s)
  (width, height) = each(
    (320, 640),
    (500, 620),
    (375, 553),
    (430, 550),
    (375, 500),
    (844, 390),
    (956, 400),
    (1280, 640),
  )
  tab = open_tab("/?session=5")
  tab.resize(width, height)
  expect hidden_stops(tab, height) == []
  vote_by_hand(tab, "DATE DOTE DOVE LOVE")
  expect hidden_stops(tab, height) == []
}

test "whichever button has the focus is in sight while planning" {
  set_time_limit(120s)
  (width, height) = each((320, 640), (500, 620), (430, 550), (844, 390))
  tab = open_and_plan(5, "GATE DATE")
  tab.resize(width, height)
  expect hidden_stops(tab, height) == []
}

test "a win doesn't scroll the riders out of sight" {
  tab = open_tab("/?session=2")
  tab.resize(768, 1024)
  vote_by_hand(tab, "LOAD GOAD")
  call_vote(tab, "GOLD")
  before = tab.bounding_box(css(".tapestry"))
  wait(2s)
  expect tab.is_focused(css(".speaker")) and tab.bounding_box(css(".tapestry")) == before
}

test "the next session can be tapped straight after a win on a phone" {
  tab = open_tab("/?session=2")
  tab.resize(390, 800)
  vote_by_hand(tab, "LOAD GOAD GOLD")
  tab.scroll_by(css(".tapestry"), 0.0, -2000.0)

  // This fails if anything else is at that point.
  tab.point_at("Next session", 20.0, 20.0)
  tab.click("Next session")
  expect tab.address() == "/?session=3"
}

// Between them, the games have each thing that the papers can show.
test "the papers pass behind the Speaker, however far they're scrolled" {
  set_time_limit(120s)
  tab = open_tab("/?session=5")
  tab.resize(each(390, 768), 620)
  vote_by_hand(tab, each("", "GATE", "GATE DATE DOTE DOVE LOVE"))

  // With the focus anywhere else, pointing at the Speaker would scroll the page.
  speaker = css(".speaker")
  tab.focus(speaker)
  tab.scroll_by(speaker, 0.0, -2000.0)
  expect tab.bounding_box(css(".masthead")).y >= 0.0
  loop {
    (box, papers) = (tab.bounding_box(speaker), tab.bounding_box(css(".papers")))

    // If something else is at a point, the step scrolls to get past it, or fails.
    for x in [0.1, 0.5, 0.9] { tab.point_at(speaker, box.width * x, box.height / 2.0) }
    expect tab.bounding_box(css(".papers")) == papers
    if papers.y + papers.height <= box.y { break }
    tab.scroll_by(speaker, 0.0, 40.0)
  }
}

test "no order of presses makes the page panic" {
  set_time_limit(180s)
  open_tab("/").run_random_steps(150)
}
