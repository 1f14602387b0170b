import test_tabs { css, open_blank_tab, open_tab, wait }
import time
import ./decorum
import ./house { Banner }
import ./steps {
  allowance, banners, call_vote, follow_hints, law, text_of, vote_by_hand, work_to_play,
}

with test_tabs

test "a win leads on to the next session, and its seals go on the order paper" {
  tab = open_tab("/")
  vote_by_hand(tab, "PORK {work_to_play}")
  tab.click("Next session")
  expect text_of(tab, ".session") == "No. 2 · The Alchemy Bill"
  expect law(tab) == "LEAD" and allowance(tab) == "6 motions left"
  tab.click("Sessions")
  expect tab.count(css(".bill:first-child .earned")) == 2 and tab.count(css(".earned")) == 2
  expect text_of(tab, ".bill[aria-current=true] b") == "LEAD → GOLD"
}

// Wins a session, presses Next session, and returns the number that opens.
fn next_after(number: Int, proposals: Str, browser: Str = "tab") -> Int {
  tab = open_tab("/?session={number}", browser: browser)
  vote_by_hand(tab, proposals)
  tab.click("Next session")
  next = tab.address().strip_prefix("/?session=")?.to_int() else panic("a session has an address")
  expect text_of(tab, ".session") == "No. {next} · A Snap Session"
  tab.back()
  expect tab.address() == "/?session={number}" and tab.is_visible("Next session")
  next
}

test "a daily session leads on to one at random, and not to tomorrow's" {
  opened = ["laptop", "phone", "tablet"].map(
    browser => next_after(20270108, "BEAT BOAT BOOT LOOT LOOP", browser: browser)
  )
  expect opened.all(number => 13 <= number <= 99_012) and Set.of(opened).size > 1
}

test "the highest number leads on to one at random too" {
  expect 13 <= next_after(99_999_999, "ROLE RILE RIDE HIDE") <= 99_012
}

test "a shorter number leads on to the next one" {
  expect next_after(12, "POOL POLL ROLL ROLE RILE RICE RICH") == 13
  expect next_after(150, "FOAM FORM FORE LORE") == 151
}

test "a vote that's left in the middle is counted in its own session" {
  tab = open_tab("/")
  vote_by_hand(tab, "CORK")
  call_vote(tab, "COOK")
  tab.click("Sessions")
  tab.click(css(".bill:last-child"))
  wait(5s)
  expect law(tab) == "POOR" and allowance(tab) == "10 motions left"
  tab.back()
  expect law(tab) == "COOK" and allowance(tab) == "8 motions left"
}

test "a friend gets the same snap session from its address, and can win it" {
  tab = open_tab("/")
  tab.click("Sessions")
  tab.click("A snap session at random")
  friend = open_tab(tab.address(), browser: "phone")
  expect text_of(friend, ".session").ends_with("A Snap Session")
  expect text_of(friend, ".aim, .initial") == text_of(tab, ".aim, .initial")
  follow_hints(friend)
  expect friend.is_visible("Next session")
}

test "a snap session that drew a swear word or a slur has another puzzle, the same for everyone" {
  (number, drawn) = each((151, "SHITNF"), (20270112, "TRAPEU"), (171, "TLSPIC"), (1660, "FCKAIP"))
  tab = open_tab("/?session={number}")
  expect banners(tab).size == 9 and not banners(tab).has(drawn)
  expect not banners(tab).any(letters => decorum.is_refused(Banner(letters)))
  friend = open_tab(tab.address(), browser: "phone")
  expect text_of(friend, ".aim, .initial") == text_of(tab, ".aim, .initial")
  follow_hints(tab)
  expect tab.is_visible("Next session") and allowance(tab) == "3 motions left"
}

test "today's session is numbered by the date" {
  tab = open_tab("/")
  tab.click("Sessions")
  tab.click("Today’s snap session")
  expect tab.address() == "/?session={time.date(Clock.now())}".replace("-", "")
}

// The clock starts at 09:00 UTC on 1 March 2027, which is an hour before midnight in Honolulu and
// on Kiritimati, though they're a day apart.
test "today's session goes by the date where the player is, and changes at their midnight" {
  (zone, at_first, an_hour_later) = each(
    ("Pacific/Honolulu", 20270228, 20270301),
    ("Europe/London", 20270301, 20270301),
    ("Pacific/Kiritimati", 20270301, 20270302),
  )
  tab = open_blank_tab()
  tab.set_time_zone(zone)
  tab.visit("/")
  for number in [at_first, an_hour_later] {
    tab.click("Sessions")
    tab.click("Today’s snap session")
    expect tab.address() == "/?session={number}"
    wait(1h)
  }
}

test "an address with a bad number opens the first session, and says so until another is opened" {
  tab = open_tab("/?session={each("0", "-3", "horse", "", "100000000", "2.5", "9".repeat(30))}")
  expect law(tab) == "WORK" and text_of(tab, ".session") == "No. 1 · The Leisure Bill"
  expect text_of(tab, ".notice") == "There’s no such session, so here is No. 1."
  tab.click("Sessions")
  tab.click(css(".bill:first-child"))
  expect tab.count(css(".notice")) == 0
}

test "an address with a good number, or none, says nothing of the kind" {
  tab = open_tab(each("/", "/?from=friend", "/?session=1", "/?session=99999999"))
  expect tab.count(css(".notice")) == 0
}
