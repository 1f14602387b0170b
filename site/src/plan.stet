// A plan is a chain of words that the player means to put to the house.
import ./ladder
import ./session { is_shortest_chain, is_winning_chain }
import ./sitting { Motion, Sitting }
import ./words { Word }

// `chain` leaves out the law, which is at its head.
pub type Plan { pub readonly sitting: Sitting, pub readonly chain: List<Word> }
  // It's a chain of built-in words from the law, each one letter from the last.
  claim every i, word in @chain { words.is_amendment(word_before(@sitting, @chain, i), word) }
  // No word is there twice, even counting the law.
  claim not @chain.has(@sitting.law()) and @chain.all_distinct(word => word)
  claim @chain.size <= @sitting.motions_left()
  // Nothing follows the goal, and no step is one that the minutes show as defeated.
  claim every i in 0..@chain.size { word_before(@sitting, @chain, i) != @sitting.session.goal }
  claim every i, word in @chain {
    not @sitting.has_defeated(Motion { law: word_before(@sitting, @chain, i), word })
  }

// Why no word can be added to a plan.
pub type Obstacle =
  | at_goal
  | full      // It takes every motion that's left.
  | dead_end  // It's unfinished, but each next word would repeat one, or has been defeated.

spec fn word_before(sitting: Sitting, chain: [Word], i: Int) -> Word {
  if 0 < i <= chain.size { chain[i - 1] } else { sitting.law() }
}

// Whether the plan has all of `wanted`, up to the first word that couldn't be added.
pub spec fn Plan.is_cut_from(self, wanted: [Text]) -> Bool {
  @chain.size <= wanted.size
    and (every i, word in @chain { word == wanted[i] })
    and every next: Word {
      if wanted.get(@chain.size) == next { not @can_add(next) }
    }
}

// `wanted` may come from storage, so it can have any text.
pub fn Plan.new(sitting: Sitting, wanted: [Text]) -> Plan {
  claim identical(result.sitting, sitting) and result.is_cut_from(wanted)

  // A plan that fits loses nothing.
  claim every whole: Plan {
    if identical(whole.sitting, sitting) and whole.chain[..] == wanted {
      result.chain == whole.chain
    }
  }

  var plan = Plan { sitting, chain: [] }
  for count, text in wanted {
    invariant identical(plan.sitting, sitting) and plan.chain[..] == wanted[..count]

    word = Word.of(text) else break
    if not plan.add(word) { break }
  }

  plan
}

// The word that the next one has to amend.
pub fn Plan.last_word(self) -> Word { @chain.last() else @sitting.law() }

fn Plan.is_full(self) -> Bool { @chain.size >= @sitting.motions_left() }
pub fn Plan.reaches_goal(self) -> Bool { @last_word() == @sitting.session.goal }

// The law counts, since it's at the plan's head.
fn Plan.has(self, word: Word) -> Bool { word == @sitting.law() or @chain.has(word) }

pub fn Plan.can_add(self, word: Word) -> Bool {
  spec last = word_before(@sitting, @chain, @chain.size)
  claim result
    == (words.is_amendment(last, word)
      and not ([@sitting.law()] + @chain).has(word)
      and not @sitting.has_defeated(Motion { law: last, word })
      and last != @sitting.session.goal
      and @sitting.motions.size + @chain.size < @sitting.session.allotted)

  if @reaches_goal() or @is_full() or @has(word) { return false }
  step = Motion { law: @last_word(), word }
  words.is_amendment(step.law, word) and not @sitting.has_defeated(step)
}

pub fn Plan.can_grow(self) -> Bool {
  claim result == any word: Word { @can_add(word) }

  words.amendments(@last_word()).any(word => @can_add(word))
}

// Returns none if the plan can grow.
pub fn Plan.obstacle(self) -> Obstacle? {
  spec is_at_goal = word_before(@sitting, @chain, @chain.size) == @sitting.session.goal
  claim (result is none) == any word: Word { @can_add(word) }
  claim (result == :at_goal) == is_at_goal
  claim (result == :full)
    == (not is_at_goal and @sitting.motions.size + @chain.size == @sitting.session.allotted)

  if @reaches_goal() { return :at_goal }
  if @is_full() { return :full }
  if @can_grow() { none } else { :dead_end }
}

// Returns false if the word can't be added.
pub fn Plan.add(edit self, word: Word) -> Bool {
  claim result == (old self).can_add(word)
  claim if result { @chain == old @chain + [word] } else { identical(self, old self) }
  claim identical(@sitting, old @sitting)

  if not @can_add(word) { return false }
  @chain.push(word)
  true
}

// Whether `rest` wins from the plan's last word, without going back through the law or the plan.
spec fn Plan.is_way_on(self, rest: [Word]) -> Bool {
  last = word_before(@sitting, @chain, @chain.size)
  is_winning_chain(@sitting.session.house, rest, last, @sitting.session.goal)
    and every i in 1..rest.size { rest[i] != @sitting.law() and not @chain.has(rest[i]) }
}

spec fn Plan.can_win_by(self, rest: [Word]) -> Bool {
  @is_way_on(rest)
    and @sitting.motions.size + @chain.size + rest.size - 1 <= @sitting.session.allotted
}

spec fn Plan.is_best_way_on(self, rest: [Word]) -> Bool {
  @can_win_by(rest) and every other: List<Word> {
    if @can_win_by(other) { rest.size <= other.size }
  }
}

// Whether each step that's planned would carry.
spec fn Plan.would_carry(self) -> Bool {
  every i, word in @chain {
    @sitting.session.house.carries(word_before(@sitting, @chain, i), word)
  }
}

// Returns the first planned word whose vote would be lost. That gives a vote away, so only a hint
// may tell of it.
pub fn Plan.first_defeat(self) -> Word? {
  claim (result is none) == @would_carry()
  claim every i, word in @chain {
    if result == word {
      not @sitting.session.house.carries(word_before(@sitting, @chain, i), word)
        and every earlier in 0..i {
          @sitting.session.house.carries(word_before(@sitting, @chain, earlier), @chain[earlier])
        }
    }
  }

  claim if result is some(word) { @chain.has(word) }

  var law = @sitting.law()
  for word in @chain {
    if not @sitting.session.house.carries(law, word) { return word }
    law = word
  }

  none
}

// Returns the next word of a shortest winning chain that the plan could go on with, if there is
// one and no step that's already planned would be defeated.
pub fn Plan.best_word(self) -> Word? {
  // In particular, it never leads the player on with a plan that's bound to fail.
  claim (result is not none)
    == (@would_carry() and not @reaches_goal() and any rest: List<Word> { @can_win_by(rest) })
  claim if result is some(word) {
    any rest: List<Word> { @is_best_way_on(rest) and rest.get(1) == word }
  }

  claim if @chain.is_empty() { result == @sitting.best_word() }

  // A hint never does harm: the word can be added, and its vote would carry.
  claim if result is some(word) {
    @can_add(word) and @sitting.session.house.carries(@last_word(), word)
  }

  claim never panics

  if @chain.is_empty() {
    prove every shortest: List<Word> {
      if is_shortest_chain(
        @sitting.session.house,
        shortest,
        @sitting.law(),
        @sitting.session.goal,
      ) {
        shortest.all_distinct(word => word)
      }
    } by {
      session.no_word_twice(@sitting.session.house, shortest, @sitting.law(), @sitting.session.goal)
    }

    return @sitting.best_word()
  }

  if @first_defeat() is not none { return none }
  rest = try @shortest_way_on()
  if rest.size - 1 > @sitting.motions_left() - @chain.size { return none }
  prove @can_win_by(rest)
  rest.get(1)
}

fn Plan.shortest_way_on(self) -> List<Word>? {
  claim if result is some(rest) { @is_way_on(rest) }
  claim every other: List<Word> {
    if @is_way_on(other) { result is some(rest) and rest.size <= other.size }
  }

  claim never panics

  house = @sitting.session.house
  reach = ladder.explore(@last_word(), (from, to) => house.carries(from, to) and not @has(to))
  reach.chain_to(@sitting.session.goal)
}

// Does nothing unless `word` is the law or is in the plan.
pub fn Plan.strike_after(edit self, word: Word) {
  claim @chain.is_prefix_of(old @chain) and identical(@sitting, old @sitting)
  claim if word == @sitting.law() or (old @chain).has(word) {
    @last_word() == word
  } else {
    @chain == old @chain
  }

  if word == @sitting.law() { @chain.clear() }
  if @chain.find(word) is some(position) { @chain.truncate(position + 1) }
}

// Returns what's left of the plan in `later`, which is its sitting after one more motion.
pub fn Plan.after_motion(self, later: Sitting) -> Plan {
  spec was_carried = later.law() != @sitting.law()
  claim identical(result.sitting, later)
  claim if not was_carried { result.is_cut_from(@chain) }
  claim if was_carried and not @chain.has(later.law()) { result.chain.is_empty() }
  claim every i, word in @chain {
    if word == later.law() { result.is_cut_from(@chain[i + 1..]) }
  }

  if later.law() == @sitting.law() { return Plan(later, @chain) }
  position = @chain.find(later.law()) else return Plan(later, [])
  Plan(later, @chain[position + 1..])
}

// Returns what the plan becomes in `earlier`, which is its sitting with a motion taken back.
pub fn Plan.after_taking_back(self, earlier: Sitting) -> Plan {
  claim identical(result.sitting, earlier)
  claim if @chain.is_empty() { result.chain.is_empty() }
  claim if earlier.law() == @sitting.law() { result.is_cut_from(@chain) }
  claim if earlier.law() != @sitting.law() and not @chain.is_empty() {
    result.is_cut_from([@sitting.law()] + @chain)
  }

  if earlier.law() == @sitting.law() or @chain.is_empty() { return Plan(earlier, @chain) }
  Plan(earlier, [@sitting.law()] + @chain)
}

// Whether a plan that's being put goes on, now that `motion` has been counted.
pub fn Plan.goes_on_after(self, motion: Motion) -> Bool {
  claim if @sitting.motions.last() == motion {
    result
      == (@sitting.session.house.carries(motion.law, motion.word)
        and @sitting.was_winnable_at(@sitting.motions.size)
        and not @chain.is_empty())
  }

  @sitting.law() == motion.word and @sitting.is_goal_in_reach() and not @chain.is_empty()
}

// When a plan's first vote carries, all the rest of it is left, so its votes are called in order.
pub proof fn carrying_leaves_the_rest(plan: Plan, later: Sitting) {
  require plan.chain.size > 0 and later.law() == plan.chain[0]
  require identical(later.session, plan.sitting.session)
  require later.motions
    == plan.sitting.motions + [Motion { law: plan.sitting.law(), word: plan.chain[0] }]
  claim if plan.after_motion(later) returns rest { rest.chain == plan.chain[1..] }

  prove every motion: Motion {
    if later.has_defeated(motion) { plan.sitting.has_defeated(motion) }
  }

  rest = plan.after_motion(later)
  prove rest.is_cut_from(plan.chain[1..])
  next = plan.chain.get(rest.chain.size + 1) else return
  prove rest.last_word() == plan.chain[rest.chain.size]
  prove not rest.chain.has(next)
  prove rest.can_add(next)
}

// The rule for adding a word never consults the banners. If two houses have the same minutes, it
// gives the same answer in both, however they'd vote.
pub proof fn adding_gives_no_vote_away(plan: Plan, other: Plan, word: Word) {
  require plan.chain == other.chain and plan.sitting.motions == other.sitting.motions
  require plan.sitting.law() == other.sitting.law()
  require plan.sitting.session.goal == other.sitting.session.goal
  require plan.sitting.session.allotted == other.sitting.session.allotted
  claim plan.can_add(word) == other.can_add(word)
  claim plan.can_grow() == other.can_grow() and plan.obstacle() == other.obstacle()

  prove every next: Word { plan.can_add(next) == other.can_add(next) }
}

proof fn the_rest_is_a_way_on(plan: Plan, rest: [Word], longer: Plan) {
  require plan.is_best_way_on(rest) and rest.size > 1
  require identical(longer.sitting, plan.sitting) and longer.chain == plan.chain + [rest[1]]
  claim longer.can_win_by(rest[1..])

  // If it came back to its first word, there'd be a shorter way.
  prove every i in 2..rest.size { rest[i] != rest[1] } by {
    prove if rest[i] == rest[1] { plan.can_win_by(rest[..1] + rest[i..]) }
  }
}

// Once a hinted word is added, every step would carry, and there's another hint unless the plan is
// at the goal. A plan can only grow so far, so hints alone finish it.
pub proof fn a_hint_leads_to_another(plan: Plan, word: Word, longer: Plan) {
  require plan.best_word() returns _ and plan.best_word() == word
  require identical(longer.sitting, plan.sitting) and longer.chain == plan.chain + [word]
  claim longer.would_carry()
  claim longer.reaches_goal() or (longer.best_word() is not none and longer.can_grow())

  prove every rest: List<Word> {
    if plan.is_best_way_on(rest) and rest.get(1) == word { longer.can_win_by(rest[1..]) }
  } by {
    the_rest_is_a_way_on(plan, rest, longer)
  }
}

// A plan that would carry all the way to the goal wins when it's put. Its first vote either wins,
// or lets it go on with the rest, which is a plan of the same kind.
pub proof fn a_sound_plan_wins(plan: Plan, later: Sitting) {
  require plan.chain.size > 0 and plan.would_carry() and plan.reaches_goal()
  require identical(later.session, plan.sitting.session)
  require later.motions
    == plan.sitting.motions + [Motion { law: plan.sitting.law(), word: plan.chain[0] }]
  claim if plan.chain.size == 1 { later.outcome() == :won }
  claim if plan.chain.size > 1 and plan.after_motion(later) returns rest {
    rest.chain == plan.chain[1..]
      and rest.would_carry()
      and rest.reaches_goal()
      and rest.goes_on_after(Motion { law: plan.sitting.law(), word: plan.chain[0] })
  }

  carrying_leaves_the_rest(plan, later)
  prove is_winning_chain(later.session.house, plan.chain, later.law(), later.session.goal)
  prove later.was_winnable_at(later.motions.size)
}

// Whether the plan is the beginning of `whole`, which is a shortest win from the law.
spec fn Plan.begins(self, whole: [Word]) -> Bool {
  is_shortest_chain(@sitting.session.house, whole, @sitting.law(), @sitting.session.goal)
    and whole.size - 1 <= @sitting.motions_left()
    and @chain.size < whole.size
    and every i, word in @chain { whole[i + 1] == word }
}

// A plan that begins a shortest win gets a hint, and still begins one once that's added.
proof fn a_hint_loses_no_ground(plan: Plan, whole: [Word]) {
  require plan.begins(whole) and not plan.reaches_goal()
  claim plan.best_word() is some(word)
    and any next: List<Word> { plan.begins(next) and next.get(plan.chain.size + 1) == word }

  (house, law, goal) = (plan.sitting.session.house, plan.sitting.law(), plan.sitting.session.goal)
  size = plan.chain.size
  session.no_word_twice(house, whole, law, goal)
  prove plan.can_win_by(whole[size..])
  word = plan.best_word() else return
  prove every rest: List<Word> {
    if plan.can_win_by(rest) and rest.get(1) == word and rest.size <= whole.size - size {
      plan.begins(whole[..size] + rest) and (whole[..size] + rest).get(size + 1) == word
    }
  } by {
    // The hint's way on is no longer than the rest of `whole`, so it can take its place.
    session.splice(house, whole, size, rest, law, goal)
  }
}

// Whether `stages` begins with a fresh session's empty plan, and each adds the hint for the last.
spec fn follows_hints(stages: [Plan]) -> Bool {
  stages.size > 0
    and stages[0].chain.is_empty()
    and stages[0].sitting.motions.is_empty()
    and every i in 1..stages.size {
      identical(stages[i].sitting, stages[i - 1].sitting)
        and stages[i - 1].best_word() returns _
        and stages[i - 1].best_word() is some(word)
        and stages[i].chain == stages[i - 1].chain + [word]
    }
}

proof fn hints_begin_a_shortest_win(stages: [Plan], count: Int) {
  require follows_hints(stages) and 0 <= count < stages.size
  claim identical(stages[count].sitting, stages[0].sitting)
  claim any whole: List<Word> { stages[count].begins(whole) }

  if count == 0 { return }

  hints_begin_a_shortest_win(stages, count - 1)
  before = stages[count - 1]
  word = before.best_word() else return
  prove every whole: List<Word> {
    if before.begins(whole) {
      any next: List<Word> {
        before.begins(next) and next.get(before.chain.size + 1) == word
      }
    }
  } by {
    a_hint_loses_no_ground(before, whole)
  }
}

// A fresh session's plan that's built from hints alone, until there are no more, carries all the
// way to the goal in the fewest motions.
pub proof fn hints_alone_plan_a_swift_win(stages: [Plan], plan: Plan) {
  require follows_hints(stages) and identical(plan, stages[stages.size - 1])
  require plan.best_word() returns _ and plan.best_word() is none

  spec fresh = stages[0].sitting.session
  claim plan.chain.size == fresh.fewest_motions() and plan.last_word() == fresh.goal
  claim every i, word in plan.chain {
    fresh.house.carries(word_before(plan.sitting, plan.chain, i), word)
  }

  hints_begin_a_shortest_win(stages, stages.size - 1)
  prove every whole: List<Word> {
    if plan.begins(whole) { plan.reaches_goal() }
  } by {
    a_hint_loses_no_ground(plan, whole)
  }

  prove every whole: List<Word> {
    if plan.begins(whole) { whole.size == plan.chain.size + 1 }
  } by {
    session.no_word_twice(fresh.house, whole, fresh.start, fresh.goal)
  }
}
