# Amendments on Horseback

A word puzzle about majority rule, drawn as a medieval tapestry. The law reads WORK, and you want it
to read PLAY. All nine riders would vote that down, so you lead them there one letter at a time, with
a different majority for each step.

Press a word to pick out its letters on the banners, count your votes, and call the vote. Or plan a
whole chain first, and then put it to the house. There are twelve set sessions, a snap session for
each day, and more at random. A session's address can be shared, and progress stays in the browser.

It's written in Stet, whose pages are experimental, and it has been tried only in Chromium.

    stet run --watch    # serves it, with Node 22.15 or later
    stet test
    stet prove
    stet release        # writes the site to site/dist

## The rules

- A motion is a built-in word that differs from the law by one letter.
- A rider votes aye only if it scores strictly higher on their banner, and five ayes carry it.
- Every session has a winning chain within its allotted motions, with a different majority for each
  step.
- The direct jump to the goal would lose.

[SPEC.md](SPEC.md) leaves the rest open, and this is what was decided.

- A banner has three loved letters, worth +3, +2 and +1, and three loathed ones, worth −1, −2 and −3.
  A word scores the sum of its four letters, so a repeated letter counts each time.
- No session shows a refused banner. Read as six letters, the top row and then the bottom one, a
  banner is refused if it has one of 18 words anywhere in it, or if a whole row is one of 11. Three
  letters that only run across the rows are allowed. The lists are in decorum.stet, and they're
  fixed, so other words may still turn up.
- The "direct jump" is from the session's opening law only, and the house may carry a jump from a
  later one. "Nobody wanted" is taken at its word: all nine riders score the goal lower. The jump can
  be tried before the first motion, as a straw poll that costs nothing.
- "A different majority each time" is a promise about the session's shortest chain, in which no two
  steps have the very same ayes. A player may still win by using a majority twice.
- A defeated motion is spent too. A session allots three more than its shortest chain.
- A vote counts from the moment that it's called, even if the player leaves as the riders gallop.
- The Speaker says when the goal is out of reach. Taking a motion back refunds it.
- A win earns a seal, another for the fewest motions, and a third for no hints and nothing taken
  back. Start again keeps only the best count. It forgets hints, so a player who once took one can
  still earn Unaided.
- "Today's snap session" is numbered by the date where the player is, as in 20270108.
- Next session opens the next number. From a number that has eight digits, as every date has, it
  opens a snap session at random instead, so that it doesn't spoil tomorrow's. That's one from 13 to
  99,012, as on the order paper.
- The table of scores shows all four columns, with no sideways scroll, at any width from 320 pixels.
- At 390 by 700, a fresh session shows all nine banners, with their points in type of at least 9
  pixels, and two whole rows of words, without scrolling. After a press on Plan, all nine banners and
  at least one whole row of words are in sight, without the player having to scroll.
- In any window, whatever part of the field is in sight when a vote is called stays in sight after
  it, unless the player scrolls. That includes a plan's votes and the straw poll. It comes before
  showing what has the focus, so in a very short window the player may have to scroll to Stop.
- An address whose session isn't a number from 1 to 99,999,999 opens No. 1, and says that there's no
  such session. That includes an empty one, but not an address with no session in it.
- A number always gives the same session, since that's all that an address or a save has. Changing
  the word list, `election.stet`, `decorum.stet` or the order of the search would break that.
- A snap session gets 100 attempts at a house. If they all fail, a set session stands in for it.

Two rules came after the first release, and some snap sessions were drawn again to meet them: about
one in nine for different majorities, and about one in 200 for refused banners. An older address for
one of those opens a new puzzle. Its saved motions are dropped unless they're in order there, and its
record of help carries over until Start again. Sessions 7 and 11 got slightly different banners,
which carry and defeat the same motions as before.

### Planning

- A plan is always a chain of built-in words from the law, each one letter from the last, with none
  twice, and no longer than the motions left. It has no step that the minutes show as defeated, and
  nothing after the goal.
- Planning never changes the game or gives a vote away. It uses no motion and isn't help, though a
  hint is.
- While a game is undecided, Plan switches planning on and off. The page then offers the amendments
  of the plan's last word, and names the words that are one letter from the goal. A first press
  weighs a word, and a second adds it.
- At a dead end, where the plan is unfinished but no word can be added, the Speaker says that nothing
  can follow its last word, and to strike it. That isn't help. On a phone the plan comes into sight,
  as it does when Hint names a step or finds no way on.
- The plan stays on show when planning is off. Pressing one of its words strikes those after it, and
  pressing the law at its head strikes them all.
- "Put the plan" switches planning off and calls the plan's votes in order, which leaves the same game
  as calling them one by one. It stops after a vote that's defeated or leaves the goal out of reach.
  If the player presses Stop or leaves, the vote in hand counts and no more are called.
- A carried word that's in the plan leaves it, with all before it, and any other empties the plan.
  Taking back a carried motion puts its word at the front, unless the plan is empty. After any motion
  or taking back, the plan is cut just before its first word that couldn't be added now.
- Start again empties the plan.
- Each session's plan is saved by the press that changes it, and is there after a reload, with
  planning off. An older save has an empty plan, and a saved one that doesn't fit is cut. The address
  doesn't carry it.

These details were left open, and this is what was decided.

- Leaving is reloading, opening another session, or putting the page out of sight, as by turning to
  another tab. A change to the same session in another tab stops the votes too. Opening a dialog
  doesn't.
- The house rests for a second between a plan's votes, so that each count can be read.
- Take back and Start again leave planning on. The straw poll switches it off, since the riders take
  sides for that.
- Plan is wholly in sight after every press on it. Unless the player scrolls, pressing the same spot
  again never strikes a word. On a phone Plan may move, so the plan's words are indented past it.
- In any window, pressing Hint or Take back never brings a word of the plan, the law at its head or
  "Put the plan" to the spot that was pressed. Where showing the plan would do that, the page scrolls
  a little less or a little more, so that they're below the spot or above it. The spot is the whole
  button and 16 pixels round it, since a browser gives a tap to a button that near.
- If nothing is planned and nothing can follow the law, there's no word to strike, so the Speaker
  says again what to take back.
- A word that can't be added is still shown, but can't be pressed.
- In any window, adding a word scrolls just far enough to show the first row of words, and not at all
  if that row is in sight already. That goes for a second press on the word and for "Add to the
  plan", by touch, mouse or keyboard. A word that finishes the plan, or leads to a dead end, shows the
  plan instead.
- On a phone, pressing Plan leaves all nine banners and the first row of words in sight, and scrolls
  no further than that needs. So does adding a word that another can follow. There the row is always
  given a gap of 4 pixels, even if it was only just in sight.
- For that, a phone is a window that's up to 430 pixels wide and at least 550 tall, or up to 500 wide
  and at least 620 tall. The field stays at its top. While planning, Plan, Hint and the two buttons
  beside them stay under the field, and the plan passes behind them.

### Hints

- A hint never changes the law, the minutes, the motions left or the plan. It costs the Unaided seal.
- With planning off, Hint advises on the law, whatever the plan is.
- While planning, it advises on the plan's last word. It leaves planning on, and weighs the word that
  begins a shortest winning chain from there, in place of any that was being weighed. It never adds
  the word, and it can't be pressed once the plan ends at the goal.
- If any planned step would be defeated, Hint leaves no word weighed. The Speaker names the first
  such step and says to strike it, whether or not there's a way on from the plan's end.
- Once Hint has weighed a word for a plan, adding it and then only hinted words reaches the goal, and
  putting that plan wins.
- The same position always gets the same word. With an empty plan, that's the one that Hint gives
  with planning off.
- A player who builds a fresh session's plan from hints alone, and puts it, wins in the fewest
  motions.

These details were left open, and this is what was decided.

- Only a chain that the plan could take counts, so a hinted word can always be added. It has to fit
  in the motions that the plan leaves, and not go back through the law or a planned word.
- If there's no such chain, Hint can still be pressed, since a disabled button would give votes away
  for nothing. The Speaker then says that there's no way on, and that costs the seal too.
- Hint can't be pressed when no word can be added, as when the plan takes every motion. With an empty
  plan, it can be pressed just when it could with planning off.

## Limits

- The lists of refused banners are fixed, so a word that isn't on them may turn up on a banner.
- A save that can't be read opens as a fresh session.
- A phone held sideways doesn't show words and banners together.
- The warning that storage is full or blocked may cover the Speaker until it's dismissed.
- A wide fallback font crowds a phone's banners.
- Some windows have no room for all the banners and a row of words together, and there adding a word
  shows the row. Planning is sure to keep both in sight only in windows down to 550 pixels tall that
  are up to 430 wide, or down to 620 tall and up to 500 wide. The shortest of those may not have room
  for all of a long plan.
- Keeping the spot of Hint or Take back safe comes before showing the plan. If the plan's words fit
  neither above that spot nor below it, they stay below it, and the player has to scroll to the last
  of them. For Take back, "Put the plan" may have to fit too. That happens on a phone under about 640
  pixels tall whose page is scrolled to near its top, and with a long plan in any very small window.
  If the words fit only above the spot, the button that was pressed may go out of sight.

## What's proved

The proofs are about the game's rules, and not the page. That each button uses the right rule, and
that the page shows and stores its answer, is only tested. A proof says that an answer is right, but
doesn't rule out a crash or a hang unless its line says so.

A *winning chain* is a run of amendments that all carry, and that ends at the goal.

- **Scores.** A banner has six different letters, and scores a word by the points above. The ayes are
  the riders whose score goes up. For an amendment, those are the ones who rate its new letter above
  the old one. The house never carries both a change and its direct repeal.
- **Words.** A law's amendments are exactly the built-in words that differ from it in one place.
- **Sessions.** Every session allots three motions more than its shortest winning chain.
- **No bad session is played.** Each is checked as it's made, and it's proved that none gets through
  unless all of these hold.
  - It has a shortest winning chain with a different majority for each step.
  - Every rider scores the goal below the opening law, so the direct jump loses.
  - Every banner passes the filter for offensive words. What that filter catches is only tested.
- **Making a session** never hangs, whatever its number. Trying to draw a snap one never crashes.
- **Next session** picks the next number, or one from 13 to 99,012 if this one has eight digits. It
  never picks a daily session.
- **The search for a chain** never hangs, and finds a shortest one whenever there's any.
- **Motions.** A word can be put to the vote exactly when the game is undecided and it's an amendment
  of the law. It uses one motion, and becomes law exactly when five or more riders score it strictly
  higher. Proposing any other word changes nothing.
- **Winning and losing.** A game is won exactly when the law is the goal, and otherwise lost exactly
  when the motions run out. A win takes at least two motions, and never fewer than the session's
  shortest chain. Every rider votes against some step of it. The laws that are listed for the table
  of scores are the opening one and then those that were carried, in order.
- **Taking back** undoes just the latest motion, refunds it and counts as help. When the goal is out
  of reach, the number of motions to take back is the fewest that bring it in reach.
- **Hints with planning off.** There's a hint exactly when the game isn't won yet, but still can be.
  It begins a shortest winning chain, so it carries and leaves the goal in reach.
- **Hints for a plan.**
  - There's a hinted word exactly when every planned step would carry, the plan isn't at the goal,
    and a winning chain from its last word fits in the motions that it leaves, without going back
    through the law or the plan.
  - There's a step to name exactly when one would be defeated, and it's the first of those.
  - The hinted word begins a shortest such chain, can be added, and would carry against the plan's
    last word. For an empty plan, it's the hint with planning off.
  - Once a hinted word is added, every step would carry, and either the plan is at the goal or
    there's another hinted word. So hints alone finish it.
  - A fresh session's plan that's built from hints alone reaches the goal in the fewest motions, and
    every step of it carries.
- **Recording a hint** counts as help, and changes nothing else in a save.
- **Seals.** Enacted is for any win, Swift for one in the fewest motions, and Unaided for one with no
  help on record. Start again clears that record. No motion, taking back or Start again lowers a
  session's best count of seals.
- **Plans.**
  - Every plan is a chain of built-in words from the law, each one letter from the last, with none
    twice, and no longer than the motions left. It has no step that the minutes show as defeated, and
    nothing after the goal. A word can be added exactly when all of that stays true.
  - Which words can be added gives no vote away, and nor does a dead end. Both depend only on the
    plan, the law, the goal, the motions allotted and the minutes.
  - The Speaker's advice on what to plan begins "Choose a word" exactly when one can be added.
  - Adding and striking words change nothing in a save but its plan. A motion, taking back and Start
    again change the plan as described under Planning.
- **Putting a plan.** When its first vote carries, all the rest of it is left. It's allowed to go on
  exactly when that vote carried, the goal is in reach and words remain. If it would carry all the
  way to the goal, its first vote either wins or lets it go on with another such plan. Calling the
  votes one after another is only tested.
- **Saves.**
  - A save comes back with the very motions and plan that were saved, so long as its number still
    gives the same session, which is only tested. Each number has a save of its own.
  - Even a forged save gives a game and a plan that keep the rules. A plan that doesn't fit is cut
    just before its first word that can't be added. The best count of seals and the record of help
    are taken on trust.

## What's only tested

- That each of the twelve set sessions can be made, and that a snap one needs no stand-in. A single
  run over the 99,000 numbers that the page picks at random, and each date from 2027 to 2036, found
  none that took more than ten attempts.
- That a number keeps its session. pinned_sessions.txt has 53 of them, and other tests pin the word
  list as it's read from words.txt, and some old saves.
- Which banners are refused. Each listed word and row is tried at each position.
- That following the hints from the start, by votes or in a plan, gives the session's own chain, and
  so its different majorities. After a detour, a hint may repeat one.
- That today's session goes by the player's own date, in three time zones.
- That each move, and each change to the plan, is saved by the press that makes it.
- That "Put the plan" leaves the same game as calling its votes by hand, and that Stop or leaving
  ends it. A page that the browser puts away and later restores is tested only by sending its event.
- That nothing on the page tells a good planned step from a bad one, until Hint is pressed.
- That pressing Hint while planning only weighs its word or names a step, and leaves planning on.
- That a phone's first screen has the banners and two rows of words, and one row after a press on
  Plan, with and without a touch screen.
- That Plan stays in sight with no planned word under the finger, and that a vote leaves the field in
  sight, at twelve sizes of window. That planning scrolls no further than it needs, on six phones,
  and that adding a word does so in seven other windows, by touch, mouse and keyboard. These tests
  draw their scroll positions, and the same ones on each run.
- That Hint and Take back keep the plan clear of their spot, and show its words where there's room, at
  fifteen sizes of window, with games and scroll positions that are drawn in the same way.
- That the plan comes into sight at a dead end, and when Hint names a step.
- That the focused button is in sight, and that nothing covers the Speaker, at a few sizes of window.
- That nothing is cut off or scrolls sideways, at fourteen widths from 320 pixels up.
- All that the page shows and does: that each button reaches the right rule, that a hint is recorded
  as help, what the Speaker says, and the browser's storage. Some tests play the page beside a plain
  model of the game, which is in model.tests.
- The sound is run in a test, but nobody has listened to it.

## The code

It's all in site/src.

| Files | What they have |
|-|-|
| words, house, decorum, session, sitting, plan | The rules |
| ladder, election, docket | The search for chains, the making of houses, and the list of sessions |
| progress, scene, game | What's saved, and the state of play |
| speaker, wording, herald | What's said and heard |
| field, formation, cast, horse, banner, scenery | The tapestry |
| sight | What's scrolled into sight, and when the page holds still |
| app, chamber, desk, slate, minutes, reckoning, seals, order_paper, guide, scroll | The rest of the page |

The page uses Stet's look, icons, dialog and data table. It leaves out the combobox, because the
words have to be seen side by side, and toasts and tooltips, because the Speaker's words should stay
in sight on a touch screen too. It leaves out shortcuts, since Tab and Enter play the whole game,
and extra/undo, since the list of motions is already the history. The notice of a bad address isn't a
toast either, since it should stay for as long as the address does, and cover nothing.
