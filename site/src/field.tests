import test_tabs { BrowserTab, css, open_tab, wait }
import ./cast { Rider }
import ./steps { put, text_of }

with test_tabs

test "each of nine riders carries a banner" {
  tab = open_tab("/")
  expect tab.texts(css(".initial")).chunks(6).map(letters => letters.join("")).join(" ")
    == "KIFCOD ILOPKA OPCNGI PCOENA OYCKAE MCKLPO WAPSOY XCHOYP AORPIC"
  expect tab.texts(css(".points"))[..6] == ["+3", "+2", "+1", "−1", "−2", "−3"]
  expect tab.count(css("[aria-label='Odo loves K, I, F and loathes D, O, C']")) == 1
}

test "a drafted word picks out its new letter and the old one on each banner" {
  tab = open_tab("/")
  tab.click("CORK")
  expect text_of(tab, ".inserted text") == "C −1 C +1 C +2 C +1 C +2 C +2 C −3"
  expect text_of(tab, ".struck text") == "W +3"
}

fn riders_on_the_right(tab: BrowserTab) -> List<Text> {
  middle = tab.bounding_box(css(".ayes .tint")).x
  Rider.all
    .filter(rider => tab.bounding_box(css(".member[aria-label^={rider.called}]")).x > middle)
    .map(rider => Text(rider.called))
}

test "the riders who gain end up with the ayes, and each shows their two scores" {
  tab = open_tab("/")
  tab.set_reduced_motion(true)
  put(tab, "CORK")
  expect riders_on_the_right(tab) == ["Wulf", "Edith", "Hugh", "Sybil", "Agnes"]
  expect text_of(tab, ".side") == "NOES 4 AYES 5"
  expect text_of(tab, ".inscription") == "HERE CORK IS MADE LAW"
  expect tab.texts(css(".caption"))[..3] == ["Odo +1 → 0", "Maud −1 → −1", "Wulf +3 → +4"]
  put(tab, "COOK")
  expect riders_on_the_right(tab) == ["Maud", "Wulf", "Edith", "Hugh", "Piers"]
}

test "horses gallop the way that they face, and the count waits for them" {
  tab = open_tab("/")
  expect tab.count(css(".galloping")) == 0
  tab.click("WORD")
  tab.click("Call the vote")
  wait(500ms)

  // Only Maud and Hugh, who loathe K, ride to the right.
  expect tab.count(css(".galloping")) == 9
  expect tab.count(css(".leftward .galloping")) == 7 and text_of(tab, ".side") == "NOES AYES"
  wait(1100ms)
  expect tab.count(css(".galloping")) == 0 and text_of(tab, ".side") == "NOES 7 AYES 2"
  expect text_of(tab, ".inscription") == "HERE WORD IS THROWN OUT"
}
