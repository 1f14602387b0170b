# Amendments on Horseback

A word puzzle about majority rule, drawn as a medieval tapestry. The law reads WORK, and you want it
to read PLAY. All nine riders would vote that down, so you lead them there one letter at a time, with
a different majority for each step.

Press a word to pick out its letters on the banners, count your votes, and call the vote. There are
twelve set sessions, a snap session for each day, and more at random. A session's address can be
shared, and progress stays in the browser.

It's written in Stet, whose pages are experimental, and it has been tried only in Chromium.

    stet run --watch    # serves it, with Node 22.15 or later
    stet test
    stet prove
    stet release        # writes the site to site/dist

## The rules

- A motion is a built-in word that differs from the law by one letter.
- A rider votes aye only if it scores strictly higher on their banner, and five ayes carry it.
- Every session has a winning chain within its allotted motions, with a different majority for each
  step.
- The direct jump to the goal would lose.

[SPEC.md](SPEC.md) leaves the rest open, and this is what was decided.

- A banner has three loved letters, worth +3, +2 and +1, and three loathed ones, worth −1, −2 and −3.
  A word scores the sum of its four letters, so a repeated letter counts each time.
- The "direct jump" is from the session's opening law, since the last step of any win is also a jump
  to the goal. "Nobody wanted" is taken at its word: all nine riders score the goal lower. The jump
  can be tried before the first motion, as a straw poll that costs nothing.
- "A different majority each time" means that no two steps of a session's shortest chain have the
  very same ayes. It's a promise to the player, who may still win by using a majority twice.
 A session allots three more than its shortest chain.
- The Speaker says when the goal is out of reach. Taking a motion back refunds it.
- A win earns a seal, another for the fewest motions, and a third for no hints and nothing taken
  back. Starting again wipes the slate, and the best count is kept.
- A snap session is made from its number, so changing the word list or `election.stet` changes it.

## What's proved

- Every session, set or snap, has a chain of one-letter amendments that all carry, and that reaches
  the goal within the allotted motions. Every rider scores its goal below its opening law, so the
  direct jump loses. Both hold because each session is checked as it's made, and it's proved that
  one that fails the check can't be made.
- A proposal is accepted exactly when the game is undecided and the word is an amendment of the law.
  It then uses one motion, and becomes law exactly when five or more riders score it strictly
  higher. A refused one changes nothing, and a game never holds more motions than were allotted.
- No session can be won in one motion, and every rider votes against some step of any win.
- The house never carries both a change and its direct repeal.

## What's only tested

- How a banner scores a word, looking a word up in the list, and when a game counts as over. The
  proofs rely on all three.
- That making a session succeeds. That's tried for the twelve set ones and some thirty snap ones.
- The search behind the hints, the "out of reach" warning and the fewest motions.
- Seals, saving, and all that the page shows and does. The sound is run in a test, but nobody has
  listened to it.

## The code

It's all in site/src.

| Files | What they have |
|-|-|
| words, house, session, sitting | The rules, and the claims about them |
| ladder, election, docket | The search for chains, the making of houses, and the list of sessions |
| progress, scene, game | What's saved, and the state of play |
| speaker, wording, herald | What's said and heard |
| field, formation, cast, horse, banner, scenery | The tapestry |
| app, chamber, desk, minutes, reckoning, seals, order_paper, guide, scroll | The rest of the page |

The page uses Stet's look, icons, dialog and data table. It leaves out the combobox, because the
words have to be seen side by side, and toasts and tooltips, because the Speaker's words should stay
in sight on a touch screen too. It leaves out shortcuts, since Tab and Enter play the whole game,
and extra/undo, since the list of motions is already the history.
