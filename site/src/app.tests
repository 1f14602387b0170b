// Tests of the whole page. Those of what's scrolled into sight are in in_sight/.
import test_tabs { BrowserTab, css, open_tab, wait }
import ./steps { add, allowance, awards, headline, text_of, vote_by_hand, work_to_play }

with test_tabs

test "the short game in README.md goes just as it's shown" {
  tab = open_tab("/?session=2")
  expect text_of(tab, ".aim") == "The law reads LEAD. You want GOLD."
  expect allowance(tab) == "6 motions left"
  for (pressed, said) in [
    ("Why not just ask for GOLD?", "Straight from LEAD to GOLD? Defeated, 0–9."),
    ("LOAD", "Shall LEAD become LOAD?"),
    ("Call the vote", "Carried, 5–4. The law now reads LOAD."),
    ("GOAD", "Shall LOAD become GOAD?"),
    ("Call the vote", "Carried, 5–4. The law now reads GOAD."),
    ("GOLD", "Shall GOAD become GOLD?"),
    ("Call the vote", "Carried, 5–4. The law now reads GOLD."),
  ] {
    tab.click(pressed)
    wait(2s)
    expect headline(tab) == said
  }

  expect allowance(tab) == "3 motions left" and awards(tab) == "Enacted Swift Unaided"
}

test "the page fits a small phone from the first screen to the last" {
  tab = open_tab("/")
  tab.resize(320, 640)
  expect not tab.overflows_horizontally(css("html"))
  vote_by_hand(tab, work_to_play)
  expect not tab.overflows_horizontally(css("html"))
  tab.click("Sessions")
  expect not tab.overflows_horizontally(css("dialog"))
}

// Returns the widths of window at which something in `part` spills out of its box, is cut off or
// has to be scrolled to. They include a few phones, and both sides of each change of layout.
fn cramped_widths(tab: BrowserTab, part: Str) -> List<Int> {
  // On a phone the floor has no box, and what's on it reaches past the chamber to the page's edges.
  // A dialog's Close button hangs into its margin.
  exempt = ".sr-only, svg *, .floor, .chamber, .sheet, .sheet > header"
  boxes = css("html, {part}, {part} :not({exempt})")
  [320, 340, 360, 375, 390, 412, 430, 500, 501, 600, 601, 940, 941, 1280].filter(width => {
    tab.resize(width, 800)
    tab.overflows_horizontally(boxes)
  })
}

// WHEY to WHOM has about the widest words of any session.
test "nothing is cut off or scrolls sideways, on any screen and at any width" {
  set_time_limit(120s)
  (session, proposals) = each((5, "GATE DATE DOTE DOVE LOVE"), (35140, "WHET WHAT WHAM WHOM"))
  tab = open_tab("/?session={session}")
  expect cramped_widths(tab, ".page") == []
  vote_by_hand(tab, proposals)
  expect cramped_widths(tab, ".page") == []
  for paper in ["Sessions", "How to play"] {
    tab.click(paper)
    expect cramped_widths(tab, "dialog") == []
    tab.click("Close")
  }
}

test "nothing is cut off or scrolls sideways with a long plan, or a notice" {
  set_time_limit(120s)
  (session, planned) = each(
    ("horse", "WORM WARM WARD WORD CORD CORK COOK COOP CLOP PLOP"),
    ("35140", "WHET WHAT WHAM"),
  )
  tab = open_tab("/?session={session}")
  tab.click("Plan")
  add(tab, planned)
  expect cramped_widths(tab, ".page") == []
}

test "no order of presses makes the page panic" {
  set_time_limit(180s)
  open_tab("/").run_random_steps(150)
}
