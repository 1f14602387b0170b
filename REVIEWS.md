# Reviews

## 2027-01-08, at f9ed75f

Two bugs, both small and both in the phone layout. None was found in the votes, hints, plans, seals
or saves.

### Bugs

Both were seen in the built page, in Chromium at 390 by 700, by touch and by mouse.

**1. Switching planning off hides Plan behind the field, and pressing there again can erase the plan.**

- Input: in session 1, plan CORK, COOK, COOP, CLOP, PLOP, PLOY, PLAY, and reload. Press Plan to switch
  planning on, and again to switch it off. A second later, press the same spot to switch it back on.
- Right: Plan is still there, and so is the plan. README.md says that "Plan switches planning on and
  off", that "the plan stays on show when planning is off", and that the focused button is in sight.
- Seen: as planning goes off, Plan slides behind the field, and the WORK at the head of the plan
  takes its place. The last press strikes all seven words, and neither a reload nor Take back brings
  them back. A double tap is safe, but a gap of half a second isn't.
- With a shorter plan nothing is erased, but more is hidden. In a fresh session 1, press Plan, add
  CORK and COOK, and press Plan. All four buttons and the whole plan are then behind the field, and
  Plan still has the focus. Nothing on the screen shows that there's a plan until the player scrolls
  up.

**2. Adding a word scrolls the whole plan out of sight.**

- Input: in a fresh session 1, press Plan, and then CORK twice. Sessions 5 and 9 do the same.
- Right: README.md says that adding a word "scrolls just far enough to show a row of words". That's
  95 pixels here, and leaves WORK › CORK and the words that are one letter from PLAY in sight, as
  pressing Plan does with the same plan.
- Seen: it scrolls to 191 pixels, and shows three rows. The plan, the words near the goal and "Put
  the plan" are all behind the field and the buttons, so the player doesn't see the word join the
  plan. Scrolling back up shows them.

### For the owner to decide

README.md allows each of these, but they could hurt a player.

- **Slurs that aren't on the lists do turn up on banners.** The daily session for 8 February 2027
  (20270208) has YID as a whole row. Read across the two rows, 8223 has FAGS, 10892 has WOGS, 2311
  has HONKY, 2959 has NIGR and 14341 has PENIS. Refusing more words would redraw those sessions.
- **Hints can finish a plan that's bound to fail, and the defeat erases it.** In session 1, plan PORK,
  and add hints until PLAY, which takes eight. Put the plan. PORK is defeated 2–7, all nine words go,
  and Take back doesn't restore them. The hints have still cost Unaided.
- **A save that can't be read opens as a fresh session, without a word.** One proposal of five
  letters is enough, even in a save that has three seals. This was seen only with saves that were
  damaged by hand.

### What was tried

- The sessions, against separately written rules: 1 to 20,000, and every date from 2027 to 2029. Each
  has a shortest chain with different majorities, three spare motions, and a goal that all nine
  riders score lower.
- About 3,300 random moves on the built page, in 94 games, beside a separately written model: votes,
  hints of both kinds, plans, striking, putting, taking back, fresh starts and reloads. They agreed
  on every move.
- Leaving while a plan is put, by another tab, another page, Back and Forward, and opening a dialog.
  Coming back to a page whose save has changed. Full storage, and saves that are cut short or forged.
- Double presses on words, the plan, the buttons and the order paper, at three sizes, and a held
  Enter.
- 22 addresses, odd and malformed ones among them, and the site in a subfolder. Today's session in
  five languages and time zones, including ones that have other calendars.
- The first screen and a press on Plan at 390 by 700, in 20 sessions, with and without touch.

Only Chromium was tried, and nobody listened to the sound.

## 2027-01-08, at c042e99

A second look, at what the review above left out. It found two more small bugs, both in planning,
and neither loses anything. The code hasn't changed since that review, so its two are still open.

### Bugs

Both were seen in the built page, in Chromium.

**1. On a phone whose window is under 620 pixels tall, pressing Plan leaves no word in sight.**

- Input: at 360 by 619, by touch, open a fresh session 1 and press Plan. Then press CORK twice.
- Right: README.md says, with no limit on height, that "on a phone, pressing Plan scrolls just far
  enough to show a row of words, and so does adding a word". At 360 by 620, each of those leaves all
  nine banners and a row of words in sight.
- Seen: Plan doesn't scroll at all. The row that was in sight is pushed out of it, while the Speaker
  says to choose a word, which is what the last ticket complained of. Adding CORK then scrolls to 341
  pixels, which shows every word and no banner. At 360 by 600 and 375 by 553, too, Plan shows no
  word and adding one hides every banner.

**2. At a dead end in a plan, the Speaker says to choose a word, and there's none to choose.**

- Input: in a fresh session 5, press Plan, and add DATE and DATA. Or, in session 1, add FORK, FOLK
  and YOLK. By the word list, each of the twelve set sessions has such a plan.
- Right: the Speaker says that nothing more can be added, as happens when a plan reaches the goal or
  takes every motion. DATA's only amendment is DATE, which is already planned, so saying that gives
  no vote away.
- Seen: "Choose a word to follow DATA." The one word on offer, Hint and "Add to the plan" are all
  disabled. Nothing says why, or that the way out is to strike a word.

### For the owner to decide

README.md doesn't rule these out, but they could hurt a player.

- **On a tablet, the page scrolls away from the riders just as their votes are shown.** At 768 by
  1024, in session 5, press DATE twice. As the riders arrive, the page jumps 311 pixels, and takes
  six banners and the field's count out of sight, though words were in sight already. At 900 by 700
  and 375 by 553, all nine banners go. The Speaker still gives the count.
- **A phone held sideways never shows a word and a banner together.** At 844 by 390, in session 1, no
  scroll position shows more than six whole banners, or any beside a word. So counting a word's votes
  means scrolling up and back.
- **When storage is blocked or full, the warning covers the Speaker on a phone.** At 390 by 700,
  after the first vote, it hides the verdict and the Speaker's button until it's dismissed. Later
  votes in that session bring no warning. With storage blocked, opening another session and going
  Back loses the game.
- **With a wide fallback font, a phone's banners are hard to read.** The page brings no font of its
  own. With only DejaVu installed, at 390 by 700, the points run into the next letter, so that
  session 20270108 has a row that reads "N+3O+2U+1".

### What was tried

- All twelve set sessions, won with three seals by Tab and Enter alone, in the release build, offline
  and with the sound on. Where the focus goes when its button is disabled or removed, and whether
  it's in sight at seven sizes of window, down to 320 by 256.
- Short phones, phones held sideways, tablets and short desktop windows. Dark mode, forced colors,
  reduced motion and a fallback font. The scroll position after Next session, Back and Try again.
- Two tabs at once: rival votes, a hint during the other's vote, Start again after the other's win,
  playing another session while a plan is put, and clearing storage. The tabs agreed each time.
- Storage that the browser refuses altogether.
- 150 daily sessions opened in one tab. The slowest took half a second, and the page was left with
  under 4 MB of heap.

Again only Chromium was tried, with phones and tablets emulated. The notes of the sound were counted,
but nobody listened, and no screen reader was used.
