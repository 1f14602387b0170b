import test_tabs { open_tab }
import ./steps { law, vote_by_hand, work_to_play }

test "sound is off until it's asked for, and then stays on through a game" with test_tabs {
  tab = open_tab("/")
  expect tab.attribute("Sound", "aria-pressed") == "false"
  tab.click("Sound")
  tab.reload()
  expect tab.attribute("Sound", "aria-pressed") == "true"
  vote_by_hand(tab, "PORK {work_to_play}")
  expect law(tab) == "PLAY"
}
