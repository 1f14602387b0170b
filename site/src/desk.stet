// The player's desk: the law, the goal, and the words that can be proposed or planned.
import ./plan { Plan }
import ./sitting { Motion, Sitting }
import ./wording
import ./words { Place, Word, word_size }

pub view Desk(plan: Plan, is_planning: Bool, draft: Motion?, is_locked: Bool, on.choose: Word) {
  live sitting = plan.sitting

  // This is the word on the tiles, whose amendments are offered.
  live base = if is_planning { plan.last_word() } else { @sitting.law() }
  live is_planned = @base != @sitting.law()

  <section
    id="desk"
    class="desk"
    class.planning={is_planning}
    aria-label="Amendments"
    tabindex="-1"
  >
    <header>
      <Aim sitting={@sitting}/>
      <Allowance left={@sitting.motions_left()} allotted={@sitting.session.allotted}/>
    </header>
    if @is_planned {
      <p class="supposing">"{@base} is only planned. It isn’t the law."</p>
    }
    <div class="places" class.planned={@is_planned}>
      for place in 0..word_size {
        <div class="place" role="group" aria-label="Letter {place + 1}">
          <Tile letter={@base[place]} wanted={@sitting.session.goal[place]} key={@base[place]}/>
          if @sitting.outcome() == :undecided {
            <Offers
              plan={plan}
              is_planning={is_planning}
              base={@base}
              place={place}
              draft={draft}
              is_locked={is_locked}
              on.choose={on.choose(value)}
            />
          }
        </div>
      }
    </div>
    if @sitting.outcome() == :undecided {
      <p class="legend">
        "♥ counts the riders who love the new letter."
        <br/>
        "Press a word to weigh it, and again to {if is_planning { "add it to the plan" } else { "call the vote" }}."
      </p>
    }
  </section>
}

view Aim(sitting: Sitting) {
  <p class="aim">
    if sitting.outcome() == :won {
      <b>{sitting.session.start}</b>
      " became "
      <b>{sitting.law()}</b>
      " in {sitting.motions.size} motions."
    } else {
      "The law reads " <b>{sitting.law()}</b> ". You want " <b>{sitting.session.goal}</b> "."
    }
  </p>
}

// There's a horseshoe for each motion.
view Allowance(left: Int, allotted: Int) {
  <p class="allowance">
    <svg viewBox="0 0 {allotted * 20} 20" height="20" aria-hidden="true">
      for i in 0..allotted {
        <path class="shoe" class.spent={i >= left} d="M{i * 20 + 4} 3 h2 c-8 18 16 18 8 0 h2"/>
      }
    </svg>
    "{left.with_noun("motion", "motions")} left"
  </p>
}

view Tile(letter: u8, wanted: u8) {
  <div class="tile" class.matched={letter == wanted}>"{Char(letter)}"</div>
}

view Offers(
  plan: Plan,
  is_planning: Bool,
  base: Word,
  place: Place,
  draft: Motion?,
  is_locked: Bool,
  on.choose: Word,
) {
  live house = plan.sitting.session.house

  <p class="loathers">"loathed by {@house.loathers(base[place])}"</p>

  offered = words.amendments_at(base, place)

  for word in offered {
    motion = Motion { law: base, word }
    was_defeated = plan.sitting.has_defeated(motion)
    <button
      class="offer"
      class.defeated={was_defeated}
      aria-label={word}
      aria-describedby="note-{word}"
      aria-pressed={draft == motion}
      disabled={is_locked or was_defeated or (is_planning and not plan.can_add(word))}
      on.click={on.choose(word)}
    >
      <span class="word">{word[..place]} <b>"{Char(word[place])}"</b> {word[place + 1..]}</span>
      <small id="note-{word}">
        if was_defeated { {wording.tally(@house, motion)} } else { "♥{@house.lovers(word[place])}" }
      </small>
    </button>
  }
  if offered.is_empty() { <p class="no-offers">"no words"</p> }
}
