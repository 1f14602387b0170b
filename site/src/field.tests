import test_tabs { css, open_tab }

with test_tabs

test "each of nine riders carries a banner" {
  tab = open_tab("/")
  expect tab.texts(css(".initial")).chunks(6).map(letters => letters.join("")).join(" ")
    == "KIFCOD ILOPKA OPCNGI PCOENA OYCKAE MCKLPO WAPSOY XCHOYP AORPIC"
  expect tab.texts(css(".points"))[..6] == ["+3", "+2", "+1", "−1", "−2", "−3"]
  expect tab.count(css("[aria-label='Odo loves K, I, F and loathes D, O, C']")) == 1
}
