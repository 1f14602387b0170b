import test_tabs { css, open_tab }
import ./steps { awards, text_of, vote_by_hand, work_to_play }

with test_tabs

test "the reckoning follows each rider's score through the laws that passed" {
  tab = open_tab("/")
  vote_by_hand(tab, "PORK {work_to_play}")
  expect text_of(tab, "th") == "Rider WORK Law by law PLAY"
  expect text_of(tab, "td:nth-child(1)") == "Odo Maud Wulf Edith Hugh Sybil Drogo Agnes Piers"
  expect text_of(tab, "td:nth-child(2)") == "+1 −1 +3 +1 +2 −2 +1 −1 +3"
  expect text_of(tab, "td:nth-child(4)") == "0 −2 +2 0 0 −3 0 −5 +2"

  // This is Odo's trail. He voted for CLOP, PLOP and PLAY.
  trail = "svg[aria-label='+1, 0, −2, −5, −3, −2, −2, 0']"
  ends = [1, 3, 7].map(step => tab.attribute(css("{trail} line:nth-of-type({step})"), "y2") else "")
  expect ends == ["4", "24", "4"]
  expect tab.count(css("{trail} .climb")) == 3
}

test "the table shows its four columns whole on a phone, and doesn't scroll sideways" {
  set_time_limit(120s)
  tab = open_tab("/?session=4")
  width = each(320, 360, 390)
  tab.resize(width, 800)
  vote_by_hand(tab, "CORD WORD WARD WARM")
  expect tab.texts(css("th")) == ["Rider", "COLD", "Law by law", "WARM"]
  expect not tab.overflows_horizontally(css(".data-table, th, td"))
  expect tab.bounding_boxes(css("th")).all(box => box.x >= 0.0 and box.x + box.width <= F64(width))
}

test "help costs a seal, even after a reload, and a fresh start can earn all three" {
  tab = open_tab("/")
  if each(true, false) {
    tab.click("Hint")
  } else {
    vote_by_hand(tab, "PORK")
    tab.click("Take back")
  }

  tab.reload()
  vote_by_hand(tab, work_to_play)
  expect awards(tab) == "Enacted Swift Not unaided"
  tab.click("Start again")
  vote_by_hand(tab, work_to_play)
  expect tab.count(css(".awards .earned")) == 3
}
