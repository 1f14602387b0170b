// Proofs about what's left of a plan as its votes are called.
part of plan

// When a plan's first vote carries, all the rest of it is left, so its votes are called in order.
pub proof fn carrying_leaves_the_rest(plan: Plan, later: Sitting) {
  require plan.chain.size > 0 and later.law() == plan.chain[0]
  require identical(later.session, plan.sitting.session)
  require later.motions
    == plan.sitting.motions + [Motion { law: plan.sitting.law(), word: plan.chain[0] }]
  claim if plan.after_motion(later) returns rest { rest.chain == plan.chain[1..] }

  prove every motion: Motion {
    if later.has_defeated(motion) { plan.sitting.has_defeated(motion) }
  }

  rest = plan.after_motion(later)
  prove rest.is_cut_from(plan.chain[1..])
  next = plan.chain.get(rest.chain.size + 1) else return
  prove rest.last_word() == plan.chain[rest.chain.size]
  prove not rest.chain.has(next)
  prove rest.can_add(next)
}

// A plan that would carry all the way to the goal wins when it's put. Its first vote either wins,
// or lets it go on with the rest, which is a plan of the same kind.
pub proof fn a_sound_plan_wins(plan: Plan, later: Sitting) {
  require plan.chain.size > 0 and plan.would_carry() and plan.reaches_goal()
  require identical(later.session, plan.sitting.session)
  require later.motions
    == plan.sitting.motions + [Motion { law: plan.sitting.law(), word: plan.chain[0] }]
  claim if plan.chain.size == 1 { later.outcome() == :won }
  claim if plan.chain.size > 1 and plan.after_motion(later) returns rest {
    rest.chain == plan.chain[1..]
      and rest.would_carry()
      and rest.reaches_goal()
      and rest.goes_on_after(Motion { law: plan.sitting.law(), word: plan.chain[0] })
  }

  carrying_leaves_the_rest(plan, later)
  prove is_winning_chain(later.session.house, plan.chain, later.law(), later.session.goal)
  prove later.was_winnable_at(later.motions.size)
}
