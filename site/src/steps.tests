// Steps that the page tests share.
import test_tabs { BrowserTab, css, open_tab, wait }

pub const work_to_play = "CORK COOK COOP CLOP PLOP PLOY PLAY"

// This doesn't wait for the riders.
pub fn call_vote(tab: BrowserTab, word: Str) {
  tab.click(word)
  tab.click("Call the vote")
}

// Calls the vote on each word in turn, and waits for its count.
pub fn vote_by_hand(tab: BrowserTab, proposals: Str) {
  for word in proposals.words() {
    call_vote(tab, word)
    wait(2s)
  }
}

// Weighs each word in turn, and adds it to the plan. Planning has to be on.
pub fn add(tab: BrowserTab, planned: Str) {
  for word in planned.words() {
    tab.click(word)
    tab.click(word)
  }
}

// Opens a fresh session, switches planning on, and adds the words.
pub fn open_and_plan(number: Int, planned: Str) -> BrowserTab {
  tab = open_tab("/?session={number}")
  tab.click("Plan")
  add(tab, planned)
  tab
}

// Presses "Put the plan", and waits for longer than any plan takes.
pub fn put_plan(tab: BrowserTab) {
  tab.click("Put the plan")
  wait(1m)
}

pub fn strike_after(tab: BrowserTab, word: Str) { tab.click(css(".slate li button", text: word)) }

pub fn follow_hints(tab: BrowserTab) {
  while tab.is_enabled("Hint") {
    tab.click("Hint")
    tab.click("Call the vote")
    wait(2s)
  }
}

pub fn text_of(tab: BrowserTab, selector: Str) -> Text { tab.texts(css(selector)).join(" ") }
pub fn law(tab: BrowserTab) -> Text { tab.texts(css(".tile")).join("") }
pub fn plan(tab: BrowserTab) -> Text { text_of(tab, ".slate .step") }
pub fn is_planning(tab: BrowserTab) -> Bool { tab.attribute("Plan", "aria-pressed") == "true" }
pub fn chosen(tab: BrowserTab) -> Text { text_of(tab, ".offer[aria-pressed=true] .word") }
pub fn minutes(tab: BrowserTab) -> Text { text_of(tab, ".entry b, .entry .result") }
pub fn offers(tab: BrowserTab) -> Text { text_of(tab, ".offer:enabled .word") }
pub fn headline(tab: BrowserTab) -> Text { text_of(tab, ".speaker strong") }
pub fn detail(tab: BrowserTab) -> Text { text_of(tab, ".speaker p span") }
pub fn inscription(tab: BrowserTab) -> Text { text_of(tab, ".inscription") }
pub fn awards(tab: BrowserTab) -> Text { text_of(tab, ".awards b") }
pub fn allowance(tab: BrowserTab) -> Text { text_of(tab, ".allowance") }

// Each rider's six letters, in the order of their seats.
pub fn banners(tab: BrowserTab) -> List<Text> {
  tab.texts(css(".initial")).chunks(6).map(letters => letters.join(""))
}
