# Amendments on Horseback

This is a word puzzle about majority rule, on a web page that's drawn as a medieval tapestry. The law
is one word, such as WORK, and you want it to be another, such as PLAY. Nine riders vote on each
change, by the letters that their banners say they love and loathe. All nine would vote your word
down, so you lead them to it one letter at a time, with a different majority for each step.

Each puzzle is called a session. There are twelve set sessions, a snap session for each day, and more
snap sessions at random. You can share a session's address, and your progress stays in your browser.

## Running it

The page is written in Stet, and needs Node 22.15 or later. Run the first of these commands, and open
the address that it prints.

    stet run --watch    # Serves the page.
    stet test           # Runs the tests, some of which need Chromium.
    stet prove          # Proves the claims.
    stet release        # Writes the site to site/dist.

Stet's pages are experimental, and this one has been tried only in Chromium.

## A short game

Add `?session=2` to the address. The law reads LEAD, you want GOLD, and you have 6 motions. The
Speaker, in the dark bar, tells you what each press has done. Let the riders arrive after each vote.

| Press | The Speaker says |
|-|-|
| Why not just ask for GOLD? | Straight from LEAD to GOLD? Defeated, 0–9. |
| LOAD | Shall LEAD become LOAD? |
| Call the vote | Carried, 5–4. The law now reads LOAD. |
| GOAD | Shall LOAD become GOAD? |
| Call the vote | Carried, 5–4. The law now reads GOAD. |
| GOLD | Shall GOAD become GOLD? |
| Call the vote | Carried, 5–4. The law now reads GOLD. |

You've won with 3 motions left, and earned all three seals. When you pressed LOAD, the banners picked
out O and E, so that you could count the five riders who rate O higher before you called the vote.

## The rules

[SPEC.md](SPEC.md) is the owner's brief, and these are the rules in full.

### Banners and votes

- A banner has three loved letters, worth +3, +2 and +1, and three loathed ones, worth −1, −2 and −3.
  A word scores the sum of its four letters, so a repeated letter counts each time.
- An *amendment* of a word is a built-in word that differs from it by one letter. A *motion* puts an
  amendment of the law to the vote.
- A rider votes aye only if the new word scores strictly higher on their banner, and five ayes carry
  it. A motion is spent whether it's carried or defeated.
- A vote counts from the moment that it's called, even if the player leaves as the riders gallop.
- The Speaker says when the goal is out of reach. Taking a motion back refunds it.
- A win earns the seal Enacted. It earns Swift if it took the fewest motions, and Unaided if there
  was no help, which is a hint or taking a motion back.
- Start again keeps only the best count of seals. It empties the plan and forgets any help, so a
  player who once took a hint can still earn Unaided.

### Sessions

- A *winning chain* is a run of amendments that all carry, and that ends at the goal. Every session
  has one, and allots three more motions than its shortest.
- No two steps of the session's own shortest chain have the very same ayes. A player may still win by
  using a majority twice.
- All nine riders score the goal lower than the opening law, so the direct jump between them would
  lose. It can be tried before the first motion, as a straw poll that costs nothing. Nothing is
  promised about a jump from a later law, which the house might carry.
- No session shows a refused banner. Read as six letters, the top row and then the bottom one, a
  banner is refused if it has one of 18 words anywhere in it, or if a whole row is one of 11. Three
  letters that only run across the rows are allowed. The lists are in decorum.stet, and they're
  fixed, so a word that isn't on them may still turn up.
- A snap session gets 100 attempts at a house. If they all fail, a set session stands in for it.
- A number always gives the same session, since that's all that an address or a save has. Changing
  the word list, election.stet, decorum.stet or the order of the search would break that.
- "Today's snap session" is numbered by the date where the player is, as in 20270108.
- Next session opens the next number. From a number that has eight digits, as every date has, it
  opens a snap session at random instead, so that it doesn't spoil tomorrow's. That's one from 13 to
  99,012, as on the order paper, which is the list of sessions.
- An address whose session isn't a number from 1 to 99,999,999 opens No. 1, and says that there's no
  such session. That includes an empty one, but not an address with no session in it.

### Planning

- A *plan* is a chain of amendments from the law, with no word twice, and no longer than the motions
  left. It has no step that the minutes show as defeated, and nothing after the goal.
- Planning never changes the game or gives a vote away. It uses no motion, and isn't help.
- While a game is undecided, Plan switches planning on and off. Take back and Start again leave it
  on. The straw poll switches it off, since the riders take sides for that.
- While planning, the page offers the amendments of the plan's last word, and names the words that
  are one letter from the goal. A first press weighs a word, and a second adds it. A word that can't
  be added is still shown, but can't be pressed.
- A plan is at a *dead end* if it's short of the goal and has motions to spare, but no word can be
  added. The Speaker then says that nothing can follow its last word, and to strike it, which isn't
  help. If nothing is planned, there's no word to strike, so the Speaker says again what to take back.
- The plan stays on show when planning is off. Pressing one of its words strikes those after it, and
  pressing the law at its head strikes them all.
- A carried word that's in the plan leaves it, with all before it, and any other empties the plan.
  Taking back a carried motion puts its word at the front, unless the plan is empty. After any motion
  or taking back, the plan is cut just before its first word that couldn't be added now.

### Putting a plan

- "Put the plan" switches planning off and calls the plan's votes in order, which leaves the same game
  as calling them one by one. The house rests for a second between them, so that each count can be
  read.
- It stops after a vote that's defeated or leaves the goal out of reach.
- If the player presses Stop or leaves, the vote in hand counts and no more are called. Leaving is
  reloading, opening another session, or putting the page out of sight, as by turning to another tab.
  A change to the same session in another tab stops the votes too. Opening a dialog doesn't.

### Hints

- A hint never changes the law, the minutes, the motions left or the plan. The same position always
  gets the same word.
- With planning off, Hint chooses the word that begins a shortest winning chain from the law, whatever
  the plan is. While planning with an empty plan, it gives that same word, and can be pressed just
  when it could with planning off.
- While planning, Hint weighs the word that begins a shortest winning chain from the plan's last word,
  in place of any that was being weighed. It leaves planning on, and never adds the word.
- Only a chain that the plan could take counts, so a hinted word can always be added. It has to fit
  in the motions that the plan leaves, and not go back through the law or a planned word.
- If there's no such chain, Hint can still be pressed, since a disabled button would give votes away
  for nothing. The Speaker then says that there's no way on, and that counts as a hint.
- If any planned step would be defeated, Hint leaves no word weighed. The Speaker names the first
  such step and says to strike it, whether or not there's a way on from the plan's end.
- While planning, Hint can't be pressed if no word can be added, as when the plan ends at the goal or
  takes every motion.
- Once Hint has weighed a word for a plan, adding it and then only hinted words reaches the goal, and
  putting that plan wins. If a fresh session's whole plan is built from hints, it wins in the fewest
  motions.

### Saves

- Each session has its own save, which is written by the press that changes it. The plan is there
  after a reload, with planning off. The address doesn't carry it.
- A save that has no plan, as an older one may not, opens with an empty one. A saved plan that
  doesn't fit is cut.
- An old save or address may be for a puzzle that its number no longer gives. It then opens the
  new one. Its motions are dropped unless they're in order there, and its record of help carries over
  until Start again.
- A save that can't be read opens as a fresh session.
- If storage is full or blocked, the warning may cover the Speaker until it's dismissed.

### The layout

A *phone* is a window that's up to 430 pixels wide and at least 550 tall, or up to 500 wide and at
least 620 tall. The *field* is the tapestry that the riders stand on.

- On a phone, the field stays at the top. While planning, Plan, Hint and the two buttons beside them
  stay under the field, and the plan passes behind them.
- At 390 by 700, a fresh session shows all nine banners, with their points in type of at least 9
  pixels, and two whole rows of words, without scrolling. A wide fallback font crowds a phone's
  banners.
- A phone that's held sideways doesn't show words and banners together.
- The table of scores shows all four columns, with no sideways scroll, at any width from 320 pixels.

### What a press brings into sight

These hold in any window, unless they name a phone.

- **A vote** leaves in sight whatever part of the field was in sight when it was called, unless the
  player scrolls. That includes a plan's votes and the straw poll. It comes before showing what has
  the focus, so in a very short window the player may have to scroll to Stop.
- **Plan** is wholly in sight after every press on it. Unless the player scrolls, pressing the same
  spot again never strikes a word. On a phone Plan may move, so the plan's words are indented past it.
- **Adding a word** scrolls just far enough to show the first row of words, and not at all if that row
  is in sight already. That goes for a second press on the word and for "Add to the plan", by touch,
  mouse or keyboard. A word that finishes the plan, or leads to a dead end, shows the plan instead.
- **On a phone, switching planning on** shows the first row in the same way. Whenever a phone shows
  that row, all nine banners stay in sight too, and the row gets a gap of 4 pixels, even if it was
  only just in sight. Some other windows have no room for both the banners and a row, and adding a
  word then shows the row.
- **The plan comes into sight** when Hint names a step or finds no way on, and when Take back leads to
  a dead end while planning. On a phone, it also does when planning is switched on at a dead end. The
  shortest phones may not have room for all of a long plan.
- **Hint and Take back** never bring a word of the plan, the law at its head or "Put the plan" to the
  spot that was pressed. The spot is the whole button and 16 pixels round it, since a browser gives a
  tap to a button that near.
  - That comes before showing the plan. Where the two clash, the page scrolls a little less or a
    little more, so that the words are below the spot or above it. If they fit only above it, the
    button that was pressed may go out of sight.
  - If the words fit on neither side, they stay below the spot, and the player has to scroll to the
    last of them. For Take back, "Put the plan" may have to fit too. That happens on a phone under
    about 640 pixels tall whose page is scrolled to near its top, and with a long plan in any very
    small window.

## What's proved

Stet's prover checks a claim in the code for every possible input, where a test tries only some. The
proofs here are about the game's rules, and not the page. They say that an answer is right, but don't
rule out a crash or a hang unless a line below says so.

- **Scores.** A banner has six different letters, and scores a word by the points above. The ayes are
  the riders whose score goes up. For an amendment, those are the ones who rate its new letter above
  the old one. The house never carries both a change and its direct repeal.
- **Words.** The amendments that are found for a word are exactly the built-in words that differ from
  it in one place.
- **The search for a winning chain** never hangs, and finds a shortest one whenever there's any.
- **Sessions.** Every session allots three motions more than its shortest winning chain. Making one
  never hangs, whatever its number, and trying to draw a snap one never crashes.
- **No bad session is played.** Each is checked as it's made, and it's proved that none gets through
  unless all of these hold.
  - It has a shortest winning chain with a different majority for each step.
  - Every rider scores the goal below the opening law, so the direct jump loses.
  - Every banner passes the filter for offensive words.
- **Next session** picks the next number, or one from 13 to 99,012 if this one has eight digits. It
  never picks a daily session.
- **Motions.** A word can be put to the vote exactly when the game is undecided and it's an amendment
  of the law. It uses one motion, and becomes law exactly when five or more riders score it strictly
  higher. Proposing any other word changes nothing.
- **Winning and losing.** A game is won exactly when the law is the goal, and otherwise lost exactly
  when the motions run out. A win takes at least two motions, and never fewer than the session's
  shortest chain. Every rider votes against some step of it. The laws that are listed for the table
  of scores are the opening one and then those that were carried, in order.
- **Taking back** undoes just the latest motion, refunds it and counts as help. When the goal is out
  of reach, the number of motions to take back is the fewest that bring it in reach.
- **Seals.** A game has just the seals that the rules give it, and Start again clears the record of
  help. No motion, taking back or Start again lowers a session's best count of seals.
- **Plans.**
  - Every plan keeps the first rule under Planning, and a word can be added exactly when the plan
    would still keep it.
  - When no word can be added, the right reason is found: the plan is at the goal, or takes every
    motion, or is at a dead end. The Speaker's advice on what to plan begins "Choose a word" exactly
    when one can be added.
  - Neither the words that can be added nor that reason gives a vote away. They depend only on the
    plan, the law, the goal, the motions allotted and the minutes.
  - Adding and striking words change nothing in a save but its plan. A motion, taking back and Start
    again change the plan as the rules say.
- **Putting a plan.** When a plan's first vote carries, all the rest of it is left. It's allowed to go
  on exactly when that vote carried, the goal is in reach and words remain. If it would carry all the
  way to the goal, its first vote either wins or lets it go on with another such plan.
- **Hints with planning off.** There's a hint exactly when the game isn't won yet, but still can be.
  It begins a shortest winning chain, so it carries and leaves the goal in reach.
- **Hints for a plan.**
  - There's a hinted word exactly when every planned step would carry, the plan isn't at the goal,
    and a winning chain from its last word fits in the motions that it leaves, without going back
    through the law or the plan.
  - There's a step to name exactly when one would be defeated, and it's the first of those.
  - The hinted word begins a shortest such chain, can be added, and would carry against the plan's
    last word. For an empty plan, it's the hint with planning off.
  - Once a hinted word is added, every step would carry, and either the plan is at the goal or
    there's another hinted word. So hints alone finish it.
  - A fresh session's plan that's built from hints alone reaches the goal in the fewest motions, and
    every step of it carries.
- **Recording a hint** counts as help, and changes nothing else in a save.
- **Saves.**
  - A save comes back with the very motions and plan that were saved, so long as its number still
    gives the same session. Each number has a save of its own.
  - Even a forged save gives a game and a plan that keep the rules. A plan that doesn't fit is cut
    just before its first word that can't be added. The best count of seals and the record of help
    are taken on trust.

## What's only tested

- **The page.** All that it shows and does is only tested, including that each button reaches the
  right rule, what the Speaker says, and that each change is saved by the press that makes it. Some
  tests play the page beside a plain model of the game, and one plays the short game above.
- **That sessions can be made.** Tests make the twelve set sessions, and check that some snap ones
  need no stand-in. Outside the tests, none of the 99,000 numbers that the page picks at random, and
  no date from 2027 to 2036, took more than ten attempts.
- **That a number keeps its session.** pinned_sessions.txt has 53 sessions that mustn't change. Other
  tests pin the word list as it's read from words.txt, and open some old saves.
- **Which banners are refused.** Each listed word and row is tried at each position.
- **Today's session.** It's checked against the player's own date in three time zones.
- **Planning.** Tests check that nothing on the page tells a good planned step from a bad one until
  Hint is pressed, and that Hint then only weighs its word or names a step, and leaves planning on.
- **The hints' majorities.** Following the hints from the start, by votes or in a plan, gives the
  session's own chain, and so its different majorities. After a detour, a hint may repeat one.
- **Calling a plan's votes one after another.** Tests compare that with calling them by hand, and
  check that Stop or leaving ends it. A page that the browser puts away and later restores is tested
  only by sending its event.
- **The layout.** Tests check that nothing is cut off or scrolls sideways, at fourteen widths from 320
  pixels up. At a few sizes, they check that the focused button is in sight and that nothing covers
  the Speaker. A phone's first screen, and a press on Plan there, are tried with and without touch.
- **What a press brings into sight.** Votes and Plan's spot are tried at twelve sizes of window, and
  the spots of Hint and Take back at fifteen. Showing the first row is tried on six phones, and in
  seven other windows by touch, mouse and keyboard. These tests draw their plans and scroll positions
  at random, and the same ones on each run. Bringing the plan into sight is tried at a few sizes.
- **The sound.** It's run in a test, but nobody has listened to it.

## The code

It's all in site/src. A file's tests are beside it, with the same name.

| Files | What they have |
|-|-|
| words, house, decorum, session, sitting, plan | The rules |
| plan/ | The search for a plan's hint, and the proofs about hints and putting |
| ladder, election, docket | The search for chains, the making of houses, and the list of sessions |
| progress, scene, game | What's saved, and the state of play |
| speaker, wording, herald | What's said and heard |
| field, formation, cast, horse, banner, scenery | The tapestry |
| sight, viewport | What each press brings into sight and why, and the measuring that it takes |
| app, chamber, desk, slate, minutes, reckoning, seals, order_paper, guide, scroll | The rest of the page |
| in_sight/ | The tests of what's in sight, with a file for each rule |
| saving.tests, hinting.tests, putting.tests | The page's tests of saves and tabs, of hints for a plan, and of putting one |
| steps.tests, fixtures.tests, model.tests | What the tests share, and the plain model that game.tests plays beside |

The page uses Stet's look, icons, dialog and data table. It leaves out the combobox, because the
words have to be seen side by side, and toasts and tooltips, because the Speaker's words should stay
in sight on a touch screen too. It leaves out shortcuts, since Tab and Enter play the whole game,
and extra/undo, since the list of motions is already the history. The notice of a bad address isn't a
toast either, since it should stay for as long as the address does, and cover nothing.
