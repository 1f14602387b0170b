// The player's desk: the law, the goal, and the words that can be proposed.
import ./sitting { Motion, Sitting }
import ./wording
import ./words { Place, Word, word_size }

pub view Desk(sitting: Sitting, draft: Motion?, is_locked: Bool, on.choose: Word) {
  <section id="desk" class="desk" aria-label="Amendments" tabindex="-1">
    <header>
      <Aim sitting={sitting}/>
      <Allowance left={sitting.motions_left()} allotted={sitting.session.allotted}/>
    </header>
    <div class="places">
      for place in 0..word_size {
        <div class="place" role="group" aria-label="Letter {place + 1}">
          <Tile
            letter={sitting.law()[place]}
            wanted={sitting.session.goal[place]}
            key={sitting.law()[place]}
          />
          if sitting.outcome() == :undecided {
            <Offers
              sitting={sitting}
              place={place}
              draft={draft}
              is_locked={is_locked}
              on.choose={on.choose(value)}
            />
          }
        </div>
      }
    </div>
    if sitting.outcome() == :undecided {
      <p class="legend">
        "♥ counts the riders who love the new letter."
        <br/>
        "Press a word to weigh it, and again to call the vote."
      </p>
    }
  </section>
}

view Aim(sitting: Sitting) {
  <p class="aim">
    if sitting.outcome() == :won {
      <b>{sitting.session.start}</b>
      " became "
      <b>{sitting.law()}</b>
      " in {sitting.motions.size} motions."
    } else {
      "The law reads " <b>{sitting.law()}</b> ". You want " <b>{sitting.session.goal}</b> "."
    }
  </p>
}

// There's a horseshoe for each motion.
view Allowance(left: Int, allotted: Int) {
  <p class="allowance">
    <svg viewBox="0 0 {allotted * 20} 20" height="20" aria-hidden="true">
      for i in 0..allotted {
        <path class="shoe" class.spent={i >= left} d="M{i * 20 + 4} 3 h2 c-8 18 16 18 8 0 h2"/>
      }
    </svg>
    "{left.with_noun("motion", "motions")} left"
  </p>
}

view Tile(letter: u8, wanted: u8) {
  <div class="tile" class.matched={letter == wanted}>"{Char(letter)}"</div>
}

view Offers(sitting: Sitting, place: Place, draft: Motion?, is_locked: Bool, on.choose: Word) {
  live law = sitting.law()
  live house = sitting.session.house

  <p class="loathers">"loathed by {@house.loathers(@law[place])}"</p>

  offered = words.amendments_at(@law, place)

  for word in offered {
    motion = Motion { law: @law, word }
    was_defeated = sitting.has_defeated(motion)
    <button
      class="offer"
      class.defeated={was_defeated}
      aria-label={word}
      aria-describedby="note-{word}"
      aria-pressed={draft == motion}
      disabled={is_locked or was_defeated}
      on.click={on.choose(word)}
    >
      <span class="word">{word[..place]} <b>"{Char(word[place])}"</b> {word[place + 1..]}</span>
      <small id="note-{word}">
        if was_defeated { {wording.tally(@house, motion)} } else { "♥{@house.lovers(word[place])}" }
      </small>
    </button>
  }
  if offered.is_empty() { <p class="no-offers">"no words"</p> }
}
