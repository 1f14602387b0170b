// Proofs that a player who adds one hinted word after another finishes the plan.
part of plan

proof fn the_rest_is_a_way_on(plan: Plan, rest: [Word], longer: Plan) {
  require plan.is_best_way_on(rest) and rest.size > 1
  require identical(longer.sitting, plan.sitting) and longer.chain == plan.chain + [rest[1]]
  claim longer.can_win_by(rest[1..])

  // If it came back to its first word, there'd be a shorter way.
  prove every i in 2..rest.size { rest[i] != rest[1] } by {
    prove if rest[i] == rest[1] { plan.can_win_by(rest[..1] + rest[i..]) }
  }
}

// Once a hinted word is added, every step would carry, and there's another hint unless the plan is
// at the goal. A plan can only grow so far, so hints alone finish it.
pub proof fn a_hint_leads_to_another(plan: Plan, word: Word, longer: Plan) {
  require plan.best_word() returns _ and plan.best_word() == word
  require identical(longer.sitting, plan.sitting) and longer.chain == plan.chain + [word]
  claim longer.would_carry()
  claim longer.reaches_goal() or (longer.best_word() is not none and longer.can_grow())

  prove every rest: List<Word> {
    if plan.is_best_way_on(rest) and rest.get(1) == word { longer.can_win_by(rest[1..]) }
  } by {
    the_rest_is_a_way_on(plan, rest, longer)
  }
}

// Whether the plan is the beginning of `whole`, which is a shortest win from the law.
spec fn Plan.begins(self, whole: [Word]) -> Bool {
  is_shortest_chain(@sitting.session.house, whole, @sitting.law(), @sitting.session.goal)
    and whole.size - 1 <= @sitting.motions_left()
    and @chain.size < whole.size
    and every i, word in @chain { whole[i + 1] == word }
}

// A plan that begins a shortest win gets a hint, and still begins one once that's added.
proof fn a_hint_loses_no_ground(plan: Plan, whole: [Word]) {
  require plan.begins(whole) and not plan.reaches_goal()
  claim plan.best_word() is some(word)
    and any next: List<Word> { plan.begins(next) and next.get(plan.chain.size + 1) == word }

  (house, law, goal) = (plan.sitting.session.house, plan.sitting.law(), plan.sitting.session.goal)
  size = plan.chain.size
  session.no_word_twice(house, whole, law, goal)
  prove plan.can_win_by(whole[size..])
  word = plan.best_word() else return
  prove every rest: List<Word> {
    if plan.can_win_by(rest) and rest.get(1) == word and rest.size <= whole.size - size {
      plan.begins(whole[..size] + rest) and (whole[..size] + rest).get(size + 1) == word
    }
  } by {
    // The hint's way on is no longer than the rest of `whole`, so it can take its place.
    session.splice(house, whole, size, rest, law, goal)
  }
}

// Whether `stages` begins with a fresh session's empty plan, and each adds the hint for the last.
spec fn follows_hints(stages: [Plan]) -> Bool {
  stages.size > 0
    and stages[0].chain.is_empty()
    and stages[0].sitting.motions.is_empty()
    and every i in 1..stages.size {
      identical(stages[i].sitting, stages[i - 1].sitting)
        and stages[i - 1].best_word() returns _
        and stages[i - 1].best_word() is some(word)
        and stages[i].chain == stages[i - 1].chain + [word]
    }
}

proof fn hints_begin_a_shortest_win(stages: [Plan], count: Int) {
  require follows_hints(stages) and 0 <= count < stages.size
  claim identical(stages[count].sitting, stages[0].sitting)
  claim any whole: List<Word> { stages[count].begins(whole) }

  if count == 0 { return }

  hints_begin_a_shortest_win(stages, count - 1)
  before = stages[count - 1]
  word = before.best_word() else return
  prove every whole: List<Word> {
    if before.begins(whole) {
      any next: List<Word> {
        before.begins(next) and next.get(before.chain.size + 1) == word
      }
    }
  } by {
    a_hint_loses_no_ground(before, whole)
  }
}

// A fresh session's plan that's built from hints alone, until there are no more, carries all the
// way to the goal in the fewest motions.
pub proof fn hints_alone_plan_a_swift_win(stages: [Plan], plan: Plan) {
  require follows_hints(stages) and identical(plan, stages[stages.size - 1])
  require plan.best_word() returns _ and plan.best_word() is none

  spec fresh = stages[0].sitting.session
  claim plan.chain.size == fresh.fewest_motions() and plan.last_word() == fresh.goal
  claim every i, word in plan.chain {
    fresh.house.carries(word_before(plan.sitting, plan.chain, i), word)
  }

  hints_begin_a_shortest_win(stages, stages.size - 1)
  prove every whole: List<Word> {
    if plan.begins(whole) { plan.reaches_goal() }
  } by {
    a_hint_loses_no_ground(plan, whole)
  }

  prove every whole: List<Word> {
    if plan.begins(whole) { whole.size == plan.chain.size + 1 }
  } by {
    session.no_word_twice(fresh.house, whole, fresh.start, fresh.goal)
  }
}
