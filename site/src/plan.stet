// A plan is a chain of words that the player means to put to the house. This file has its rules,
// and its parts have the search for a hint and the longer proofs.
import ./ladder
import ./session { is_shortest_chain, is_winning_chain }
import ./sitting { Motion, Sitting }
import ./words { Word }

part plan/hints, plan/hint_proofs, plan/putting_proofs

// `chain` leaves out the law, which is at its head.
pub type Plan { pub readonly sitting: Sitting, pub readonly chain: List<Word> }
  // It's a chain of built-in words from the law, each one letter from the last.
  claim every i, word in @chain { words.is_amendment(word_before(@sitting, @chain, i), word) }
  // No word is there twice, even counting the law.
  claim not @chain.has(@sitting.law()) and @chain.all_distinct(word => word)
  claim @chain.size <= @sitting.motions_left()
  // Nothing follows the goal, and no step is one that the minutes show as defeated.
  claim every i in 0..@chain.size { word_before(@sitting, @chain, i) != @sitting.session.goal }
  claim every i, word in @chain {
    not @sitting.has_defeated(Motion { law: word_before(@sitting, @chain, i), word })
  }

// Why no word can be added to a plan.
pub type Obstacle =
  | at_goal
  | full      // It takes every motion that's left.
  | dead_end  // It's unfinished, but each next word would repeat one, or has been defeated.

spec fn word_before(sitting: Sitting, chain: [Word], i: Int) -> Word {
  if 0 < i <= chain.size { chain[i - 1] } else { sitting.law() }
}

// Whether the plan has all of `wanted`, up to the first word that couldn't be added.
pub spec fn Plan.is_cut_from(self, wanted: [Text]) -> Bool {
  @chain.size <= wanted.size
    and (every i, word in @chain { word == wanted[i] })
    and every next: Word {
      if wanted.get(@chain.size) == next { not @can_add(next) }
    }
}

// `wanted` may come from storage, so it can have any text.
pub fn Plan.new(sitting: Sitting, wanted: [Text]) -> Plan {
  claim identical(result.sitting, sitting) and result.is_cut_from(wanted)

  // A plan that fits loses nothing.
  claim every whole: Plan {
    if identical(whole.sitting, sitting) and whole.chain[..] == wanted {
      result.chain == whole.chain
    }
  }

  var plan = Plan { sitting, chain: [] }
  for count, text in wanted {
    invariant identical(plan.sitting, sitting) and plan.chain[..] == wanted[..count]

    word = Word.of(text) else break
    if not plan.add(word) { break }
  }

  plan
}

// The word that the next one has to amend.
pub fn Plan.last_word(self) -> Word { @chain.last() else @sitting.law() }

fn Plan.is_full(self) -> Bool { @chain.size >= @sitting.motions_left() }
pub fn Plan.reaches_goal(self) -> Bool { @last_word() == @sitting.session.goal }

// The law counts, since it's at the plan's head.
fn Plan.has(self, word: Word) -> Bool { word == @sitting.law() or @chain.has(word) }

pub fn Plan.can_add(self, word: Word) -> Bool {
  spec last = word_before(@sitting, @chain, @chain.size)
  claim result
    == (words.is_amendment(last, word)
      and not ([@sitting.law()] + @chain).has(word)
      and not @sitting.has_defeated(Motion { law: last, word })
      and last != @sitting.session.goal
      and @sitting.motions.size + @chain.size < @sitting.session.allotted)

  if @reaches_goal() or @is_full() or @has(word) { return false }
  step = Motion { law: @last_word(), word }
  words.is_amendment(step.law, word) and not @sitting.has_defeated(step)
}

pub fn Plan.can_grow(self) -> Bool {
  claim result == any word: Word { @can_add(word) }

  words.amendments(@last_word()).any(word => @can_add(word))
}

// Returns none if the plan can grow.
pub fn Plan.obstacle(self) -> Obstacle? {
  spec is_at_goal = word_before(@sitting, @chain, @chain.size) == @sitting.session.goal
  claim (result is none) == any word: Word { @can_add(word) }
  claim (result == :at_goal) == is_at_goal
  claim (result == :full)
    == (not is_at_goal and @sitting.motions.size + @chain.size == @sitting.session.allotted)

  if @reaches_goal() { return :at_goal }
  if @is_full() { return :full }
  if @can_grow() { none } else { :dead_end }
}

// Returns false if the word can't be added.
pub fn Plan.add(edit self, word: Word) -> Bool {
  claim result == (old self).can_add(word)
  claim if result { @chain == old @chain + [word] } else { identical(self, old self) }
  claim identical(@sitting, old @sitting)

  if not @can_add(word) { return false }
  @chain.push(word)
  true
}

// Does nothing unless `word` is the law or is in the plan.
pub fn Plan.strike_after(edit self, word: Word) {
  claim @chain.is_prefix_of(old @chain) and identical(@sitting, old @sitting)
  claim if word == @sitting.law() or (old @chain).has(word) {
    @last_word() == word
  } else {
    @chain == old @chain
  }

  if word == @sitting.law() { @chain.clear() }
  if @chain.find(word) is some(position) { @chain.truncate(position + 1) }
}

// Returns what's left of the plan in `later`, which is its sitting after one more motion.
pub fn Plan.after_motion(self, later: Sitting) -> Plan {
  spec was_carried = later.law() != @sitting.law()
  claim identical(result.sitting, later)
  claim if not was_carried { result.is_cut_from(@chain) }
  claim if was_carried and not @chain.has(later.law()) { result.chain.is_empty() }
  claim every i, word in @chain {
    if word == later.law() { result.is_cut_from(@chain[i + 1..]) }
  }

  if later.law() == @sitting.law() { return Plan(later, @chain) }
  position = @chain.find(later.law()) else return Plan(later, [])
  Plan(later, @chain[position + 1..])
}

// Returns what the plan becomes in `earlier`, which is its sitting with a motion taken back.
pub fn Plan.after_taking_back(self, earlier: Sitting) -> Plan {
  claim identical(result.sitting, earlier)
  claim if @chain.is_empty() { result.chain.is_empty() }
  claim if earlier.law() == @sitting.law() { result.is_cut_from(@chain) }
  claim if earlier.law() != @sitting.law() and not @chain.is_empty() {
    result.is_cut_from([@sitting.law()] + @chain)
  }

  if earlier.law() == @sitting.law() or @chain.is_empty() { return Plan(earlier, @chain) }
  Plan(earlier, [@sitting.law()] + @chain)
}

// Whether a plan that's being put goes on, now that `motion` has been counted.
pub fn Plan.goes_on_after(self, motion: Motion) -> Bool {
  claim if @sitting.motions.last() == motion {
    result
      == (@sitting.session.house.carries(motion.law, motion.word)
        and @sitting.was_winnable_at(@sitting.motions.size)
        and not @chain.is_empty())
  }

  @sitting.law() == motion.word and @sitting.is_goal_in_reach() and not @chain.is_empty()
}

// The rule for adding a word never consults the banners. If two houses have the same minutes, it
// gives the same answer in both, however they'd vote.
pub proof fn adding_gives_no_vote_away(plan: Plan, other: Plan, word: Word) {
  require plan.chain == other.chain and plan.sitting.motions == other.sitting.motions
  require plan.sitting.law() == other.sitting.law()
  require plan.sitting.session.goal == other.sitting.session.goal
  require plan.sitting.session.allotted == other.sitting.session.allotted
  claim plan.can_add(word) == other.can_add(word)
  claim plan.can_grow() == other.can_grow() and plan.obstacle() == other.obstacle()

  prove every next: Word { plan.can_add(next) == other.can_add(next) }
}
