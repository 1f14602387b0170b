import test_tabs { css, open_tab, wait }
import ./steps {
  allowance, awards, call_vote, detail, headline, law, minutes, text_of, vote_by_hand, work_to_play,
}

with test_tabs

test "the desk offers each amendment under its letter, with who loves and loathes what" {
  tab = open_tab("/")
  expect text_of(tab, ".aim") == "The law reads WORK. You want PLAY."
  expect text_of(tab, "[aria-label='Letter 1'] .word") == "CORK FORK PORK"
  expect text_of(tab, "[aria-label='Letter 4'] .word") == "WORD WORE WORM WORN"
  expect text_of(tab, ".offer small") == "♥5 ♥1 ♥3 ♥0 ♥0 ♥1 ♥0"
  expect text_of(tab, ".loathers") == "loathed by 0 loathed by 4 loathed by 0 loathed by 2"
  expect tab.is_disabled("Call the vote")
}

test "a carried motion changes the law, once the riders have arrived" {
  tab = open_tab("/")
  tab.click("PORK")
  tab.click("CORK")
  expect headline(tab) == "Shall WORK become CORK?" and detail(tab).contains("rate C above W")
  tab.double_click("Call the vote")
  expect law(tab) == "WORK" and tab.is_disabled("PORK")
  wait(5s)
  expect headline(tab) == "Carried, 5–4. The law now reads CORK."
  expect law(tab) == "CORK" and allowance(tab) == "9 motions left"
  expect tab.count(css(".allowance .shoe")) == 10 and tab.count(css(".spent")) == 1
}

test "pressing a word again calls its vote, and the keyboard goes on from the desk" {
  tab = open_tab("/")
  tab.press_in("CORK", "enter")
  wait(2s)
  expect law(tab) == "WORK"
  tab.press("enter")
  wait(2s)
  expect law(tab) == "CORK"
  tab.press("tab")
  expect tab.is_focused("FORK")
}

test "a defeated motion is spent, and can't be wasted twice" {
  tab = open_tab("/")
  vote_by_hand(tab, "PORK")

  // Three riders love P, but Drogo loves W more.
  expect headline(tab) == "Defeated, 2–7. The law still reads WORK."
  expect law(tab) == "WORK" and allowance(tab) == "9 motions left"
  expect tab.is_disabled("PORK") and text_of(tab, ".defeated small") == "2–7"
}

test "WORK can be turned into PLAY" {
  tab = open_tab("/")
  vote_by_hand(tab, work_to_play)
  expect text_of(tab, ".matched") == "P L A Y" and detail(tab).starts_with("You’ve won!")
  expect text_of(tab, ".aim") == "WORK became PLAY in 7 motions."
  expect tab.count(css(".offer")) == 0 and tab.count(css(".startled")) == 9
}

test "a win isn't shown until the riders arrive" {
  tab = open_tab("/?session=2")
  vote_by_hand(tab, "LOAD GOAD")
  call_vote(tab, "GOLD")
  wait(1500ms)
  expect law(tab) == "GOAD" and allowance(tab) == "4 motions left"
  expect tab.count(css(".entry")) == 2 and tab.count(css(".awards, .startled")) == 0
  wait(500ms)
  expect law(tab) == "GOLD" and allowance(tab) == "3 motions left"
  expect tab.count(css(".entry")) == 3 and tab.count(css(".awards, .startled")) == 10
}

test "the session is lost when the motions run out" {
  tab = open_tab("/")
  vote_by_hand(tab, "PORK FORK WORD WORM CORK COOK COOP CLOP PLOP PLOY")
  expect detail(tab).starts_with("That was your last motion") and tab.count(css(".offer")) == 0
  expect text_of(tab, ".matched") == "P L Y" and tab.count(css(".startled")) == 0
}

test "a last motion that carries can still lose, and Try again forgets the hint" {
  tab = open_tab("/?session=2")
  tab.click("Hint")
  vote_by_hand(tab, "DEAD HEAD LEND LEAF LOAD")
  expect text_of(tab, ".entry .result")
    == "defeated 4–5 defeated 3–6 defeated 4–5 defeated 3–6 carried 5–4"
  expect allowance(tab) == "1 motion left"
  vote_by_hand(tab, "GOAD")
  expect law(tab) == "GOAD"
  expect detail(tab) == "That was your last motion, and the house rides home without GOLD."
  expect tab.is_disabled("Plan") and tab.is_disabled("Hint")
  tab.click("Try again")
  expect law(tab) == "LEAD" and allowance(tab) == "6 motions left" and minutes(tab) == ""
  vote_by_hand(tab, "LOAD GOAD GOLD")
  expect awards(tab) == "Enacted Swift Unaided"
}

test "starting again calls off a vote that's under way" {
  tab = open_tab("/")
  vote_by_hand(tab, "PORK")
  call_vote(tab, "CORK")
  tab.click("Start again")
  wait(5s)
  expect law(tab) == "WORK" and allowance(tab) == "10 motions left"
}

test "the direct jump loses, and costs nothing" {
  tab = open_tab("/")
  tab.click("Why not just ask for PLAY?")
  wait(2s)
  expect headline(tab) == "Straight from WORK to PLAY? Defeated, 0–9."
  expect text_of(tab, ".side") == "NOES 9 AYES 0"
  expect law(tab) == "WORK" and allowance(tab) == "10 motions left"
  expect tab.is_disabled("Call the vote")
}

test "the minutes say who voted for each motion" {
  tab = open_tab("/")
  vote_by_hand(tab, "PORK CORK")
  expect text_of(tab, ".entry b, .entry .aye, .entry .result")
    == "PORK W E defeated 2–7 CORK W E H S A carried 5–4"
}

test "the Speaker says how many motions to take back, and that's enough" {
  tab = open_tab("/")
  vote_by_hand(tab, "PORK FORK WORD")
  expect detail(tab) == "Choose your next word."
  vote_by_hand(tab, "WORM CORK")
  expect detail(tab) == "PLAY is now out of reach. Take back 2 motions, or start again."
  expect tab.is_disabled("Hint")
  tab.click("Take back")
  tab.click("Take back")
  vote_by_hand(tab, work_to_play)
  expect detail(tab).starts_with("You’ve won!")
}

test "taking back drops a word that was drafted for the later law" {
  tab = open_tab("/")
  vote_by_hand(tab, "CORK")
  tab.click("COOK")
  tab.click("Take back")
  expect law(tab) == "WORK" and tab.is_disabled("Call the vote")
}

test "hints lead all the way to the goal" {
  tab = open_tab("/")
  for word in work_to_play.words() {
    tab.click("Hint")
    expect tab.attribute(word, "aria-pressed") == "true"
    tab.click("Call the vote")
    expect tab.is_disabled("Hint") and tab.is_disabled("Take back")
    wait(2s)
  }

  expect law(tab) == "PLAY"
}

test "the house can be led in a circle, and a motion that carried can then be put again" {
  tab = open_tab("/")
  vote_by_hand(tab, "CORK PORK WORK CORK")
  expect law(tab) == "CORK" and allowance(tab) == "6 motions left"
}

test "starting again calls off a straw poll too" {
  tab = open_tab("/")
  tab.click("Hint")
  tab.click("Why not just ask for PLAY?")
  tab.click("Start again")
  wait(5s)
  expect headline(tab) == "Turn WORK into PLAY, one letter at a time."
}

test "a motion can carry into a dead end, and the Speaker's button leads back out" {
  tab = open_tab("/?session=5")
  vote_by_hand(tab, "FATE HAVE CAVE")
  expect law(tab) == "HAVE"
  tab.click("Take back 2")
  expect law(tab) == "HATE" and allowance(tab) == "6 motions left"
}
