import test_tabs { open_tab, wait }
import ./steps { allowance, law, put, text_of }

with test_tabs

test "a sitting outlasts a reload" {
  tab = open_tab("/")
  put(tab, "PORK CORK")
  tab.reload()
  expect law(tab) == "CORK" and allowance(tab) == "8 motions left"
}

// Other tests of snap sessions run as native code, and this runs the JavaScript that's shipped.
test "a snap game that an earlier release saved goes on where it left off" {
  tab = open_tab("/?session=20270108")
  tab.store(
    :local,
    "session-20270108",
    `{"proposals":["BEAT","BOAT"],"was_helped":true,"most_seals":0}`,
  )
  tab.reload()
  expect text_of(tab, ".initial").replace(" ", "")
    == "NOUBPG NPOECL LEBOPD ERLTOA ALBTOE EPBROA FABOIE ELPROA TDONLC".replace(" ", "")
  expect law(tab) == "BOAT" and allowance(tab) == "6 motions left"
  put(tab, "BOOT LOOT LOOP")
  expect text_of(tab, ".awards b") == "Enacted Swift Not unaided"
}

test "when two tabs vote at once, only the first motion counts" {
  (first, second) = (open_tab("/"), open_tab("/"))
  first.click("CORK")
  second.click("PORK")
  first.click("Call the vote")
  wait(500ms)
  second.click("Call the vote")
  wait(5s)
  for tab in [first, second] {
    expect law(tab) == "CORK" and allowance(tab) == "9 motions left"
  }
}

test "a save that's damaged or forged changes no law" {
  tab = open_tab("/")
  tab.store(
    :local,
    "session-1",
    each("not JSON", `{"proposals":["PLAY","éé"]}`, `{"proposals":["X"]}`),
  )
  tab.reload()
  expect law(tab) == "WORK" and allowance(tab) == "10 motions left"
  put(tab, "CORK")
  expect law(tab) == "CORK"
}

test "the game goes on when nothing can be saved" {
  tab = open_tab("/")
  tab.set_storage_full(true)
  put(tab, "CORK COOK")
  expect law(tab) == "COOK"
}
