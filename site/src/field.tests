import test_tabs { BrowserTab, css, open_tab, wait }
import ./cast { Rider }
import ./steps { banners, call_vote, inscription, text_of, vote_by_hand }

with test_tabs

test "each of nine riders carries a banner" {
  tab = open_tab("/")
  expect banners(tab).join(" ") == "KIFCOD ILOPKA OPCNGI PCOENA OYCKAE MCKLPO WAPSOY XCHOYP AORPIC"
  expect tab.texts(css(".points"))[..6] == ["+3", "+2", "+1", "−1", "−2", "−3"]
  expect tab.count(css("[aria-label='Odo loves K, I, F and loathes D, O, C']")) == 1
}

test "a drafted word picks out its new letter and the old one on each banner" {
  tab = open_tab("/")
  tab.click("CORK")
  expect text_of(tab, ".inserted text") == "C −1 C +1 C +2 C +1 C +2 C +2 C −3"
  expect text_of(tab, ".struck text") == "W +3"
}

fn riders_on_the_right(tab: BrowserTab) -> List<Text> {
  middle = tab.bounding_box(css(".ayes .tint")).x
  Rider.all
    .filter(rider => tab.bounding_box(css(".member[aria-label^={rider.called}]")).x > middle)
    .map(rider => Text(rider.called))
}

test "the riders who gain end up with the ayes, and each shows their two scores" {
  tab = open_tab("/")
  tab.set_reduced_motion(true)
  vote_by_hand(tab, "CORK")
  expect riders_on_the_right(tab) == ["Wulf", "Edith", "Hugh", "Sybil", "Agnes"]
  expect text_of(tab, ".side") == "NOES 4 AYES 5"
  expect inscription(tab) == "HERE CORK IS MADE LAW"
  expect tab.texts(css(".caption"))[..3] == ["Odo +1 → 0", "Maud −1 → −1", "Wulf +3 → +4"]
  vote_by_hand(tab, "COOK")
  expect riders_on_the_right(tab) == ["Maud", "Wulf", "Edith", "Hugh", "Piers"]
}

test "horses gallop the way that they face, and the count waits for them" {
  tab = open_tab("/")
  expect tab.count(css(".galloping")) == 0
  call_vote(tab, "WORD")
  wait(500ms)

  // Only Maud and Hugh, who loathe K, ride to the right.
  expect tab.count(css(".galloping")) == 9
  expect tab.count(css(".leftward .galloping")) == 7 and text_of(tab, ".side") == "NOES AYES"
  wait(1100ms)
  expect tab.count(css(".galloping")) == 0 and text_of(tab, ".side") == "NOES 7 AYES 2"
  expect inscription(tab) == "HERE WORD IS THROWN OUT"
}
