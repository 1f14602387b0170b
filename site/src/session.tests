import ./fixtures { alchemists, lead_to_gold }

test "a session allots its shortest chain and the spare motions" {
  session = lead_to_gold()
  expect session.chain == ["LEAD", "LOAD", "GOAD", "GOLD"]
  expect (session.fewest_motions(), session.allotted) == (3, 5)
}

test "there's no session for a goal that someone wants" {
  expect shortest_chain(alchemists, "LEAD", "GOAL") is not none
  expect Session.of(alchemists, "LEAD", "GOAL", 2) is none
  expect Session.of(alchemists, "LEAD", "LEAD", 2) is none
}

test "there's no session for a goal that can't be reached" {
  expect Session.of(House("LEAGOX ".repeat(9)), "LEAD", "GOLD", 2) is none
}

// These were sessions 7 and 11. The first repeats a majority two steps later, and the second at
// once.
test "there's no session whose chain uses the same majority twice" {
  (start, goal, banners) = each(
    ("HEAD", "TAIL", "ELTHIR ATHEIL PANHLU LDHETV HILTAU LHAETI AEOLHG RDALHK LDIPST"),
    ("SLOW", "FAST", "LSIOCY OUCSWD ASOTFC OTIACS ORTAIE CSAWIF LSWCTO LFHSOT CTOSEA"),
  )
  house = House(banners)
  expect shortest_chain(house, Word(start), Word(goal)) is not none
  expect house.ayes(Word(goal), Word(start)) == 9
  expect Session.of(house, Word(start), Word(goal), 3) is none
}

// This was session 151, and Piers's banner is all that's wrong with it.
test "there's no session that has a refused banner" {
  others = "SHLTNR OCNETL LOETSH SHICKN COUTSL TILNSD APIMNF TLNGHO"
  expect Session.of(House("{others} SHITNF"), "COST", "HIND", 3) is none
  expect Session.of(House("{others} SIHTNF"), "COST", "HIND", 3) is not none
}

expect not is_winning_chain(alchemists, [], "LEAD", "GOLD")
expect not is_winning_chain(alchemists, ["LEAD", "GOAD", "GOLD"], "LEAD", "GOLD")
expect not is_winning_chain(alchemists, ["LEAD", "HEAD", "HELD", "HOLD", "GOLD"], "LEAD", "GOLD")
expect not is_winning_chain(alchemists, ["LEAD", "LOAD", "GOAD"], "LEAD", "GOLD")
