import test_tabs { open_tab, wait }
import ./steps { allowance, law, put }

with test_tabs

test "a sitting outlasts a reload" {
  tab = open_tab("/")
  put(tab, "PORK CORK")
  tab.reload()
  expect law(tab) == "CORK" and allowance(tab) == "8 motions left"
}

test "when two tabs vote at once, only the first motion counts" {
  (first, second) = (open_tab("/"), open_tab("/"))
  first.click("CORK")
  second.click("PORK")
  first.click("Call the vote")
  wait(500ms)
  second.click("Call the vote")
  wait(5s)
  for tab in [first, second] {
    expect law(tab) == "CORK" and allowance(tab) == "9 motions left"
  }
}

test "a save that's damaged or forged changes no law" {
  tab = open_tab("/")
  tab.store(
    :local,
    "session-1",
    each("not JSON", `{"proposals":["PLAY","éé"]}`, `{"proposals":["X"]}`),
  )
  tab.reload()
  expect law(tab) == "WORK" and allowance(tab) == "10 motions left"
  put(tab, "CORK")
  expect law(tab) == "CORK"
}

test "the game goes on when nothing can be saved" {
  tab = open_tab("/")
  tab.set_storage_full(true)
  put(tab, "CORK COOK")
  expect law(tab) == "COOK"
}
