import test_tabs { BrowserTab, css, open_tab, wait }
import ./steps {
  add, allowance, awards, detail, headline, is_planning, law, offers, open_and_plan, plan, put_plan,
  strike_after, text_of, vote_by_hand,
}

with test_tabs

test "planning offers the amendments of the plan's last word, and leaves the game alone" {
  tab = open_tab("/")
  expect tab.count(css(".slate")) == 0
  tab.click("Plan")
  expect text_of(tab, ".approaches") == "One letter from PLAY: CLAY, FLAY, SLAY, PRAY, PLOY, PLAN."
  expect offers(tab) == "CORK FORK PORK WORD WORE WORM WORN" and tab.count(css(".planned")) == 0
  add(tab, "CORK")
  expect offers(tab) == "FORK PORK COOK CORD CORE CORN" and tab.is_disabled("WORK")
  expect text_of(tab, ".offer small") == "♥1 ♥3 ♥1 ♥5 ♥0 ♥0 ♥0"
  expect text_of(tab, ".loathers") == "loathed by 2 loathed by 4 loathed by 0 loathed by 2"
  expect text_of(tab, ".planned .tile") == "C O R K"
  expect text_of(tab, ".supposing") == "CORK is only planned. It isn’t the law."
  add(tab, "COOK COOP CLOP PLOP PLOY PLAY")
  expect offers(tab) == "" and detail(tab).starts_with("Nothing can follow the goal.")
  expect plan(tab) == "CORK COOK COOP CLOP PLOP PLOY PLAY"
  expect text_of(tab, ".aim") == "The law reads WORK. You want PLAY."
  expect allowance(tab) == "10 motions left" and tab.count(css(".entry")) == 0
  tab.click("Plan")
  expect plan(tab) == "CORK COOK COOP CLOP PLOP PLOY PLAY" and tab.count(css(".approaches")) == 0
  expect law(tab) == "WORK" and tab.count(css(".planned")) == 0 and tab.address() == "/"
}

test "a first press weighs a word against the plan's last, and only a second adds it" {
  tab = open_and_plan(1, "CORK")
  expect tab.is_disabled("Add to the plan")
  tab.click("CORD")
  tab.click("PORK")
  expect headline(tab) == "Plan PORK after CORK?" and plan(tab) == "CORK"
  expect Set.of(tab.texts(css(".inserted .initial"))) == Set.of(["P"])
  expect text_of(tab, ".struck .initial") == "C C C C C C C"
  tab.click("Add to the plan")
  expect plan(tab) == "CORK PORK" and tab.is_focused(css(".desk"))
}

test "a chosen word is dropped when planning is switched, so one press can't call its vote" {
  tab = open_and_plan(1, "")
  for _ in 0..3 {
    tab.click("CORK")
    tab.click("Plan")
  }

  wait(5s)
  expect plan(tab) == "" and allowance(tab) == "10 motions left"
}

test "a plan fits the motions that are left, and follows those that are called by hand" {
  tab = open_and_plan(2, "LOAD ROAD TOAD GOAD GOAL GOAT")
  expect tab.is_disabled("BOAT") and offers(tab) == ""
  expect text_of(tab, ".slate .length") == "6 of 6 motions"
  tab.click("Plan")
  vote_by_hand(tab, "DEAD")
  expect headline(tab).starts_with("Defeated, 4–5.") and plan(tab) == "LOAD ROAD TOAD GOAD GOAL"
  vote_by_hand(tab, "LOAD")
  expect plan(tab) == "ROAD TOAD GOAD GOAL"
  vote_by_hand(tab, "GOAD")
  expect plan(tab) == "GOAL" and allowance(tab) == "3 motions left"
  tab.click("Start again")
  expect plan(tab) == ""
}

test "pressing a planned word strikes those after it, and an unplanned law empties the plan" {
  tab = open_and_plan(3, "MINK WINK WINE")
  strike_after(tab, "MINK")
  expect plan(tab) == "MINK"
  add(tab, "MINE")
  tab.click("Plan")
  vote_by_hand(tab, "MILE")
  expect law(tab) == "MILE" and plan(tab) == ""
  tab.click("Take back")
  expect law(tab) == "MILK" and plan(tab) == ""
}

test "striking drops a word that was weighed for the plan's old end" {
  tab = open_and_plan(1, "CORK")
  tab.click("PORK")
  strike_after(tab, "WORK")
  expect plan(tab) == "" and tab.is_disabled("Add to the plan")
}

test "a plan can be struck with planning off, or cleared by a fresh start before any motion" {
  tab = open_and_plan(1, "CORK COOK")
  tab.click("Start again")
  expect plan(tab) == "" and is_planning(tab)
  add(tab, "CORK COOK")
  tab.click("Plan")
  strike_after(tab, "WORK")
  expect tab.count(css(".slate")) == 0 and tab.is_focused(css(".desk"))
}

// This has whatever could mark a step as good or bad. The words that are offered next are left out.
fn signs(tab: BrowserTab, word: Str) -> Text {
  marked = ".parted, .galloping, .gain, .no-gain, .defeated, .entry, button:not(.offer):disabled"
  "{tab.count(css(marked))} {text_of(tab, "svg text, .speaker, .tools, .slate, .aim, .allowance")}".replace(
    word,
    "…",
  )
}

// HAVE would carry but lead nowhere, HALE would lose 0–9, and DATE would carry and lead on.
test "nothing tells a good step from a bad one, as it's weighed or once it's added" {
  tab = open_and_plan(5, "")
  var weighed = Set<Text>(), added = Set<Text>()
  for (word, swap) in [("HAVE", "V above T"), ("HALE", "L above T"), ("DATE", "D above H")] {
    tab.click(word)
    weighed.add(signs(tab, word).replace(swap, "…"))
    tab.click(word)
    wait(2s)
    expect plan(tab) == word
    added.add(signs(tab, word))
    strike_after(tab, "HATE")
  }

  expect weighed.size == 1 and added.size == 1
}

test "at a dead end the Speaker says to strike the last word, and that isn't help" {
  tab = open_and_plan(5, "DATE DATA")
  expect headline(tab) == "This is only a plan. The law still reads HATE."
  expect detail(tab)
    == "Nothing can follow DATA. Strike it, by pressing the word before it in the plan."
  expect offers(tab) == "" and tab.is_disabled("Hint")
  strike_after(tab, "DATE")
  add(tab, "DOTE DOVE LOVE")
  put_plan(tab)
  expect awards(tab) == "Enacted Swift Unaided"
  expect detail(open_and_plan(1, "FORK FOLK YOLK"))
    .starts_with("Nothing can follow YOLK. Strike it")
}

// DELL is the only amendment of DELI.
test "if it's the law that nothing can follow, the Speaker says what to take back" {
  tab = open_tab("/?session=7")
  vote_by_hand(tab, "DEAD DEAL DELL DELI DELL")
  said = detail(tab)
  expect said.starts_with("TAIL is now out of reach. Take back")
  tab.click("Plan")
  expect detail(tab) == "Nothing can follow DELI. {said}"
}

test "the riders leave their sides when planning begins" {
  tab = open_tab("/")
  vote_by_hand(tab, "CORK")
  expect tab.count(css(".parted")) == 1
  tab.click("Plan")
  expect tab.count(css(".parted, .gain, .no-gain")) == 0 and text_of(tab, ".side") == "NOES AYES"
}

test "with planning off, a hint advises on the law and leaves the plan, which outlasts a reload" {
  tab = open_and_plan(5, "HALE")
  tab.click("Plan")
  tab.click("Hint")
  expect not is_planning(tab) and headline(tab) == "Shall HATE become DATE?" and plan(tab) == "HALE"
  tab.click("Plan")
  tab.reload()
  expect not is_planning(tab) and plan(tab) == "HALE"
}

test "the straw poll switches planning off, and leaves the plan" {
  tab = open_and_plan(1, "CORK")
  tab.click("Why not just ask for PLAY?")
  expect not is_planning(tab) and tab.is_disabled("Plan")
  wait(2s)
  expect law(tab) == "WORK" and plan(tab) == "CORK"
}

test "two tabs share a plan, and planning ends if the other wins" {
  (tab, other) = (open_and_plan(2, "LOAD"), open_tab("/?session=2"))
  tab.click("ROAD")
  other.click("Plan")
  add(other, "GOAD")
  expect plan(tab) == "LOAD GOAD" and tab.is_disabled("Add to the plan")
  other.click("Plan")
  vote_by_hand(other, "LOAD GOAD GOLD")
  expect not is_planning(tab) and tab.is_disabled("Plan") and tab.count(css(".slate")) == 0
  expect detail(tab).starts_with("You’ve won!")
}
