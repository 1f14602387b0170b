# Reviews

## 2027-01-08, at f9ed75f

Two bugs, both small and both in the phone layout. None was found in the votes, hints, plans, seals
or saves.

### Bugs

Both were seen in the built page, in Chromium at 390 by 700, by touch and by mouse.

**1. Switching planning off hides Plan behind the field, and pressing there again can erase the plan.**

- Input: in session 1, plan CORK, COOK, COOP, CLOP, PLOP, PLOY, PLAY, and reload. Press Plan to switch
  planning on, and again to switch it off. A second later, press the same spot to switch it back on.
- Right: Plan is still there, and so is the plan. README.md says that "Plan switches planning on and
  off", that "the plan stays on show when planning is off", and that the focused button is in sight.
- Seen: as planning goes off, Plan slides behind the field, and the WORK at the head of the plan
  takes its place. The last press strikes all seven words, and neither a reload nor Take back brings
  them back. A double tap is safe, but a gap of half a second isn't.
- With a shorter plan nothing is erased, but more is hidden. In a fresh session 1, press Plan, add
  CORK and COOK, and press Plan. All four buttons and the whole plan are then behind the field, and
  Plan still has the focus. Nothing on the screen shows that there's a plan until the player scrolls
  up.

**2. Adding a word scrolls the whole plan out of sight.**

- Input: in a fresh session 1, press Plan, and then CORK twice. Sessions 5 and 9 do the same.
- Right: README.md says that adding a word "scrolls just far enough to show a row of words". That's
  95 pixels here, and leaves WORK › CORK and the words that are one letter from PLAY in sight, as
  pressing Plan does with the same plan.
- Seen: it scrolls to 191 pixels, and shows three rows. The plan, the words near the goal and "Put
  the plan" are all behind the field and the buttons, so the player doesn't see the word join the
  plan. Scrolling back up shows them.

### For the owner to decide

README.md allows each of these, but they could hurt a player.

- **Slurs that aren't on the lists do turn up on banners.** The daily session for 8 February 2027
  (20270208) has YID as a whole row. Read across the two rows, 8223 has FAGS, 10892 has WOGS, 2311
  has HONKY, 2959 has NIGR and 14341 has PENIS. Refusing more words would redraw those sessions.
- **Hints can finish a plan that's bound to fail, and the defeat erases it.** In session 1, plan PORK,
  and add hints until PLAY, which takes eight. Put the plan. PORK is defeated 2–7, all nine words go,
  and Take back doesn't restore them. The hints have still cost Unaided.
- **A save that can't be read opens as a fresh session, without a word.** One proposal of five
  letters is enough, even in a save that has three seals. This was seen only with saves that were
  damaged by hand.

### What was tried

- The sessions, against separately written rules: 1 to 20,000, and every date from 2027 to 2029. Each
  has a shortest chain with different majorities, three spare motions, and a goal that all nine
  riders score lower.
- About 3,300 random moves on the built page, in 94 games, beside a separately written model: votes,
  hints of both kinds, plans, striking, putting, taking back, fresh starts and reloads. They agreed
  on every move.
- Leaving while a plan is put, by another tab, another page, Back and Forward, and opening a dialog.
  Coming back to a page whose save has changed. Full storage, and saves that are cut short or forged.
- Double presses on words, the plan, the buttons and the order paper, at three sizes, and a held
  Enter.
- 22 addresses, odd and malformed ones among them, and the site in a subfolder. Today's session in
  five languages and time zones, including ones that have other calendars.
- The first screen and a press on Plan at 390 by 700, in 20 sessions, with and without touch.

Only Chromium was tried, and nobody listened to the sound.
