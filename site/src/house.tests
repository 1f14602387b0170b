const cook = Banner("OCKWRP")

expect "OCKWRPZ".bytes.map(letter => cook.worth(letter)) == [3, 2, 1, -1, -2, -3, 0]
expect cook.score("WORK") == -1 + 3 - 2 + 1
expect cook.score("COOK") == 2 + 3 + 3 + 1

expect cook.votes_aye("WORK", "CORK")
expect not cook.votes_aye("WORK", "PORK")

test "a rider who gains nothing votes no" {
  expect not cook.votes_aye("WORD", "WORM") and not cook.votes_aye("WORM", "WORD")
}

test "a letter that's loathed less is a gain" { expect cook.votes_aye("PORK", "WORK") }

test "five votes carry a motion, and four don't" {
  keen = each(0..=9)
  house = House("CDEFGH ".repeat(keen) + "ABDEFG ".repeat(9 - keen))
  expect house.ayes("WORK", "CORK") == keen
  expect house.carries("WORK", "CORK") == (keen >= 5)
}

test "sewing a letter replaces another, or changes places with it" {
  var banner = Banner("ABCDEF")
  banner.sew(0, 'Z')
  banner.sew(1, 'F')
  expect banner == Banner("ZFCDEB")
}
