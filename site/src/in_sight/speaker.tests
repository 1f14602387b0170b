// Nothing covers the Speaker.
import test_tabs { css }
import ../steps { vote_by_hand }
import ./screen { open_screen }

with test_tabs

test "the next session can be tapped straight after a win on a phone" {
  phone = open_screen(390, 800, 2, has_touch: false)
  vote_by_hand(phone.tab, "LOAD GOAD GOLD")
  phone.scroll_to(0.0)

  // This fails if anything else is at that point.
  phone.tab.point_at("Next session", 20.0, 20.0)
  phone.tab.click("Next session")
  expect phone.tab.address() == "/?session=3"
}

// Between them, the games have each thing that the papers can show.
test "the papers pass behind the Speaker, however far they're scrolled" {
  set_time_limit(120s)
  tab = open_screen(each(390, 768), 620, 5, has_touch: false).tab
  vote_by_hand(tab, each("", "GATE", "GATE DATE DOTE DOVE LOVE"))

  // With the focus anywhere else, pointing at the Speaker would scroll the page.
  speaker = css(".speaker")
  tab.focus(speaker)
  tab.scroll_by(speaker, 0.0, -2000.0)
  expect tab.bounding_box(css(".masthead")).y >= 0.0
  loop {
    (box, papers) = (tab.bounding_box(speaker), tab.bounding_box(css(".papers")))

    // If something else is at a point, the step scrolls to get past it, or fails.
    for x in [0.1, 0.5, 0.9] { tab.point_at(speaker, box.width * x, box.height / 2.0) }
    expect tab.bounding_box(css(".papers")) == papers
    if papers.y + papers.height <= box.y { break }
    tab.scroll_by(speaker, 0.0, 40.0)
  }
}
