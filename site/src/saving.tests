// Tests of what's saved, and of tabs that share it.
import test_tabs { css, open_tab, wait }
import ./steps { allowance, awards, banners, call_vote, law, vote_by_hand, work_to_play }

with test_tabs

test "a sitting outlasts a reload" {
  tab = open_tab("/")
  vote_by_hand(tab, "PORK CORK")
  tab.reload()
  expect law(tab) == "CORK" and allowance(tab) == "8 motions left"
}

test "a reload while the riders gallop doesn't undo the vote" {
  tab = open_tab("/")
  call_vote(tab, "PORK")
  wait(1500ms)
  tab.reload()
  expect allowance(tab) == "9 motions left"
  vote_by_hand(tab, work_to_play)
  expect awards(tab) == "Enacted Not swift Unaided"
}

test "a hint in another tab doesn't undo a vote that's under way" {
  (tab, other) = (open_tab("/"), open_tab("/"))
  call_vote(tab, "CORK")
  wait(1s)
  other.click("Hint")
  wait(5s)
  expect law(tab) == "CORK" and allowance(tab) == "9 motions left"
}

test "a vote that was left in the middle doesn't turn up after a fresh start" {
  tab = open_tab("/?session=2")
  tab.click("Sessions")
  tab.click(css(".bill:first-child"))
  vote_by_hand(tab, "PORK")
  call_vote(tab, "CORK")
  tab.back()
  tab.forward()
  tab.click("Start again")
  wait(5s)
  expect law(tab) == "WORK" and allowance(tab) == "10 motions left"
}

// Other tests of snap sessions run as native code, and this runs the JavaScript that's shipped.
test "a snap game that an earlier release saved goes on where it left off" {
  tab = open_tab("/?session=20270108")
  tab.store(
    :local,
    "session-20270108",
    `{"proposals":["BEAT","BOAT"],"was_helped":true,"most_seals":0}`,
  )
  tab.reload()
  expect banners(tab).join(" ") == "NOUBPG NPOECL LEBOPD ERLTOA ALBTOE EPBROA FABOIE ELPROA TDONLC"
  expect law(tab) == "BOAT" and allowance(tab) == "6 motions left"
  vote_by_hand(tab, "BOOT LOOT LOOP")
  expect awards(tab) == "Enacted Swift Not unaided"
}

test "a save goes on where it left off if three letters only run across a banner's rows" {
  tab = open_tab("/?session=57")
  tab.store(:local, "session-57", `{"proposals":["FEAT","SEAT"],"was_helped":false,"most_seals":0}`)
  tab.reload()
  expect banners(tab)[1] == "UFAGTS" and law(tab) == "SEAT" and allowance(tab) == "7 motions left"
  vote_by_hand(tab, "SPAT SPAN SPUN STUN")
  expect awards(tab) == "Enacted Swift Unaided"
}

// Session 151 was COST to HIND.
test "an old save for a redrawn session keeps its record of help, until a fresh start" {
  tab = open_tab("/?session=151")
  tab.store(:local, "session-151", `{"proposals":["LOST","LIST"],"was_helped":true,"most_seals":0}`)
  tab.reload()
  expect law(tab) == "PUMA" and allowance(tab) == "7 motions left"
  vote_by_hand(tab, "PUMP DUMP DAMP DAME")
  expect awards(tab) == "Enacted Swift Not unaided"
  tab.click("Start again")
  vote_by_hand(tab, "PUMP DUMP DAMP DAME")
  expect awards(tab) == "Enacted Swift Unaided"
}

test "when two tabs vote at once, only the first motion counts" {
  (first, second) = (open_tab("/"), open_tab("/"))
  first.click("CORK")
  second.click("PORK")
  first.click("Call the vote")
  wait(500ms)
  expect second.is_disabled("Call the vote")
  wait(5s)
  for tab in [first, second] {
    expect law(tab) == "CORK" and allowance(tab) == "9 motions left"
  }
}

test "a vote lapses if another tab has changed the law, and this one hasn't heard yet" {
  tab = open_tab("/")
  tab.click("PORK")
  tab.store(:local, "session-1", `{"proposals":["CORK"]}`, is_heard: false)
  tab.click("Call the vote")
  wait(5s)
  expect law(tab) == "CORK" and allowance(tab) == "9 motions left"
  vote_by_hand(tab, "COOK")
  expect law(tab) == "COOK"
}

test "a save that's damaged or forged changes no law" {
  tab = open_tab("/")
  tab.store(
    :local,
    "session-1",
    each("not JSON", `{"proposals":["PLAY","éé"]}`, `{"proposals":["X"]}`),
  )
  tab.reload()
  expect law(tab) == "WORK" and allowance(tab) == "10 motions left"
  vote_by_hand(tab, "CORK")
  expect law(tab) == "CORK"
}

test "the game goes on when nothing can be saved" {
  tab = open_tab("/")
  tab.set_storage_full(true)
  vote_by_hand(tab, "CORK COOK")
  expect law(tab) == "COOK"
}
