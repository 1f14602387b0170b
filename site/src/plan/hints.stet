// What Hint finds for a plan. Unlike the plan's rules, this consults the banners.
part of plan

// Whether `rest` wins from the plan's last word, without going back through the law or the plan.
spec fn Plan.is_way_on(self, rest: [Word]) -> Bool {
  last = word_before(@sitting, @chain, @chain.size)
  is_winning_chain(@sitting.session.house, rest, last, @sitting.session.goal)
    and every i in 1..rest.size { rest[i] != @sitting.law() and not @chain.has(rest[i]) }
}

spec fn Plan.can_win_by(self, rest: [Word]) -> Bool {
  @is_way_on(rest)
    and @sitting.motions.size + @chain.size + rest.size - 1 <= @sitting.session.allotted
}

spec fn Plan.is_best_way_on(self, rest: [Word]) -> Bool {
  @can_win_by(rest) and every other: List<Word> {
    if @can_win_by(other) { rest.size <= other.size }
  }
}

// Whether each step that's planned would carry.
spec fn Plan.would_carry(self) -> Bool {
  every i, word in @chain {
    @sitting.session.house.carries(word_before(@sitting, @chain, i), word)
  }
}

// Returns the first planned word whose vote would be lost. That gives a vote away, so only a hint
// may tell of it.
pub fn Plan.first_defeat(self) -> Word? {
  claim (result is none) == @would_carry()
  claim every i, word in @chain {
    if result == word {
      not @sitting.session.house.carries(word_before(@sitting, @chain, i), word)
        and every earlier in 0..i {
          @sitting.session.house.carries(word_before(@sitting, @chain, earlier), @chain[earlier])
        }
    }
  }

  claim if result is some(word) { @chain.has(word) }

  var law = @sitting.law()
  for word in @chain {
    if not @sitting.session.house.carries(law, word) { return word }
    law = word
  }

  none
}

// Returns the next word of a shortest winning chain that the plan could go on with, if there is
// one and no step that's already planned would be defeated.
pub fn Plan.best_word(self) -> Word? {
  // In particular, it never leads the player on with a plan that's bound to fail.
  claim (result is not none)
    == (@would_carry() and not @reaches_goal() and any rest: List<Word> { @can_win_by(rest) })
  claim if result is some(word) {
    any rest: List<Word> { @is_best_way_on(rest) and rest.get(1) == word }
  }

  claim if @chain.is_empty() { result == @sitting.best_word() }

  // A hint never does harm: the word can be added, and its vote would carry.
  claim if result is some(word) {
    @can_add(word) and @sitting.session.house.carries(@last_word(), word)
  }

  claim never panics

  if @chain.is_empty() {
    prove every shortest: List<Word> {
      if is_shortest_chain(
        @sitting.session.house,
        shortest,
        @sitting.law(),
        @sitting.session.goal,
      ) {
        shortest.all_distinct(word => word)
      }
    } by {
      session.no_word_twice(@sitting.session.house, shortest, @sitting.law(), @sitting.session.goal)
    }

    return @sitting.best_word()
  }

  if @first_defeat() is not none { return none }
  rest = try @shortest_way_on()
  if rest.size - 1 > @sitting.motions_left() - @chain.size { return none }
  prove @can_win_by(rest)
  rest.get(1)
}

fn Plan.shortest_way_on(self) -> List<Word>? {
  claim if result is some(rest) { @is_way_on(rest) }
  claim every other: List<Word> {
    if @is_way_on(other) { result is some(rest) and rest.size <= other.size }
  }

  claim never panics

  house = @sitting.session.house
  reach = ladder.explore(@last_word(), (from, to) => house.carries(from, to) and not @has(to))
  reach.chain_to(@sitting.session.goal)
}
