// A sitting is one attempt at a session: the motions that have been put, and where they've led.
import ./house { Banner, House }
import ./session { Session, is_shortest_chain, is_winning_chain, shortest_chain }
import ./words { Word }

// A motion to change `law` into `word`.
pub data Motion { law: Word, word: Word }

pub data Swap { struck: u8, inserted: u8 }

// Returns none unless the motion changes just one letter.
pub fn Motion.swap(self) -> Swap? {
  place = try words.changed_place(@law, @word)
  Swap { struck: @law[place], inserted: @word[place] }
}

// The Speaker tells the player to compare just those two letters, and that never misleads.
pub proof fn two_letters_decide(motion: Motion, banner: Banner) {
  require words.is_amendment(motion.law, motion.word)
  claim motion.swap() is some(swap)
    and banner.votes_aye(motion.law, motion.word)
      == (banner.worth(swap.inserted) > banner.worth(swap.struck))

  place = words.changed_place(motion.law, motion.word) else return
  one_letter_counts(motion.law, motion.word, place, letter => banner.worth(letter))
}

proof fn one_letter_counts(law: Word, word: Word, place: words.Place, worth: fn(u8) -> Int) {
  require words.changed_place(law, word) == place
  claim worth(word[0]) + worth(word[1]) + worth(word[2]) + worth(word[3]) - worth(word[place])
    == worth(law[0]) + worth(law[1]) + worth(law[2]) + worth(law[3]) - worth(law[place])
}

pub type Outcome = undecided | won | lost

pub type Sitting { pub readonly session: Session, pub readonly motions: List<Motion> }
  claim @motions.size <= @session.allotted
  // Each motion was a built-in word, one letter away from the law as it then stood.
  claim every motion in @motions {
    words.is_built_in(motion.law) and words.is_amendment(motion.law, motion.word)
  }
  // Play stops at the goal.
  claim every motion in @motions { motion.law != @session.goal }
  claim if @motions.size > 0 { @motions[0].law == @session.start }
  claim every i in 1..@motions.size {
    @motions[i].law == law_after(@session.house, @motions[i - 1])
  }

fn law_after(house: House, motion: Motion) -> Word {
  if house.carries(motion.law, motion.word) { motion.word } else { motion.law }
}

pub fn Sitting.new(session: Session) -> Sitting {
  claim result.law() == session.start and result.outcome() == :undecided

  Sitting { session, motions: [] }
}

pub fn Sitting.law(self) -> Word {
  claim words.is_built_in(result)

  latest = @motions.last() else return @session.start
  law_after(@session.house, latest)
}

pub fn Sitting.motions_left(self) -> Int {
  claim result >= 0 and @motions.size + result == @session.allotted

  @session.allotted - @motions.size
}

pub fn Sitting.outcome(self) -> Outcome {
  claim (result == :won) == (@law() == @session.goal)
  claim (result == :lost) == (@law() != @session.goal and @motions.size >= @session.allotted)

  if @law() == @session.goal { :won } else if @motions_left() == 0 { :lost } else { :undecided }
}

// Whether the minutes show `motion` as defeated.
pub fn Sitting.has_defeated(self, motion: Motion) -> Bool {
  claim result == any i, put in @motions { put == motion and @law_at(i + 1) == motion.law }

  @motions.has(motion) and not @session.house.carries(motion.law, motion.word)
}

// Puts `word` to the vote, which uses a motion whether or not it carries. Returns false if the
// motion is out of order.
pub fn Sitting.propose(edit self, word: Word) -> Bool {
  spec law = old @law()
  spec gainers =
    (old @session).house.banners.count(banner => banner.score(word) > banner.score(law))
  claim result == (old @outcome() == :undecided and words.is_amendment(law, word))
  claim if result {
    @law() == (if gainers >= 5 { word } else { law })
  }

  claim if result { @motions_left() == old @motions_left() - 1 } else { identical(self, old self) }
  claim if result { @motions == old @motions + [Motion { law, word }] }
  claim identical(@session, old @session)

  if @outcome() != :undecided or not words.is_amendment(@law(), word) { return false }
  @motions.push(Motion { law: @law(), word })
  true
}

// Strikes the latest motion from the record, if there is one.
pub fn Sitting.take_back(edit self) {
  claim @motions == (old @motions)[..max(0, old @motions.size - 1)]
  claim if (old @motions).last() is some(struck) {
    @law() == struck.law and @motions_left() == old @motions_left() + 1 and @outcome() == :undecided
  }

  claim identical(@session, old @session)

  _ = @motions.pop()
}

// Returns each law that has been in force, beginning with the session's own.
pub fn Sitting.laws(self) -> List<Word> {
  claim is_winning_chain(@session.house, result, @session.start, @law())
  claim result.size == 1 + @motions.count(motion => @session.house.carries(motion.law, motion.word))
  claim result[1..]
    == @motions
      .filter(motion => @session.house.carries(motion.law, motion.word))
      .map(motion => motion.word)

  var laws: List<Word> = [@session.start]
  for count, motion in @motions {
    invariant is_winning_chain(@session.house, laws, @session.start, @law_at(count))
    invariant laws.size <= count + 1

    if @session.house.carries(motion.law, motion.word) { laws.push(motion.word) }
  }

  laws
}

// The law as it stood after the first `count` motions.
spec fn Sitting.law_at(self, count: Int) -> Word {
  if 0 <= count < @motions.size { @motions[count].law } else { @law() }
}

// Whether, after the first `count` motions, some chain reached the goal with those that were left.
pub spec fn Sitting.was_winnable_at(self, count: Int) -> Bool {
  any chain: List<Word> {
    is_winning_chain(@session.house, chain, @law_at(count), @session.goal)
      and count + chain.size - 1 <= @session.allotted
  }
}

// Returns the next word of a shortest chain to the goal, if there are enough motions left for one.
pub fn Sitting.best_word(self) -> Word? {
  claim (result is not none) == (@outcome() != :won and @was_winnable_at(@motions.size))
  claim if result is some(word) {
    any chain: List<Word> {
      is_shortest_chain(@session.house, chain, @law(), @session.goal) and chain.get(1) == word
    }
  }

  // A hint never does harm: it's in order, it carries, and the goal is still in reach afterward.
  claim if result is some(word) {
    @outcome() == :undecided
      and words.is_amendment(@law(), word)
      and @session.house.carries(@law(), word)
      and any rest: List<Word> {
        is_winning_chain(@session.house, rest, word, @session.goal) and rest.size <= @motions_left()
      }
  }

  claim never panics

  chain = try shortest_chain(@session.house, @law(), @session.goal)
  if chain.size - 1 > @motions_left() { return none }
  prove if chain.size > 1 {
    is_winning_chain(@session.house, chain[1..], chain[1], @session.goal)
  }

  chain.get(1)
}

// Whether the sitting isn't won yet, but still can be.
pub fn Sitting.is_goal_in_reach(self) -> Bool {
  claim result == (@outcome() != :won and @was_winnable_at(@motions.size))

  @best_word() is not none
}

// Returns how many motions have to be taken back before the sitting can be won.
pub fn Sitting.motions_astray(self) -> Int {
  claim 0 <= result <= @motions.size and @was_winnable_at(@motions.size - result)
  claim every fewer in 0..result { not @was_winnable_at(@motions.size - fewer) }
  claim terminates

  var earlier = copy self
  while earlier.outcome() != :won and not earlier.is_goal_in_reach() {
    invariant identical(earlier.session, @session) and earlier.motions.is_prefix_of(@motions)
    invariant every count in earlier.motions.size + 1..=@motions.size {
      not @was_winnable_at(count)
    }

    decreases earlier.motions.size

    // Every session can be won from its start, so there's still a motion to take back.
    prove earlier.was_winnable_at(0)
    earlier.take_back()
  }

  prove if earlier.outcome() == :won {
    is_winning_chain(@session.house, [@session.goal], @session.goal, @session.goal)
  }

  @motions.size - earlier.motions.size
}

// However a sitting is played, it can't beat the session's fewest motions.
pub proof fn no_win_is_swifter(sitting: Sitting) {
  claim if sitting.outcome() == :won and sitting.laws() returns _ {
    sitting.motions.size >= sitting.session.fewest_motions()
  }
}

// However well it's chosen, no single motion wins a session.
pub proof fn no_shortcut(sitting: Sitting) {
  claim if sitting.outcome() == :won { sitting.motions.size >= 2 }
}

// No one majority can do the job: whatever chain of laws leads to the goal, each rider votes
// against at least one step of it.
pub proof fn everyone_is_outvoted(session: Session, laws: [Word]) {
  require laws.size > 0 and laws[0] == session.start and laws[laws.size - 1] == session.goal
  claim every banner in session.house.banners {
    any i in 1..laws.size { not banner.votes_aye(laws[i - 1], laws[i]) }
  }
}
