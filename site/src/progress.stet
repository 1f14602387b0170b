// What's saved about a session. Only the words are kept. The proposals are put to the house again,
// and the planned words are added again, so nothing in storage can bend the rules.
import json { Json }
import ./plan { Plan }
import ./session { Session }
import ./sitting { Motion, Sitting }
import ./words { Word }

pub table Seal | label: Str | condition: Str {
  enacted      | "Enacted"  | "Reach the goal."
  swift        | "Swift"    | "Use the fewest motions."
  unaided      | "Unaided"  | "Take no hint, and take nothing back."
}

pub type SealCount = Int where 0 <= it <= 3

pub data Progress {
  proposals: List<Word> = [],
  was_helped: Bool = false,
  most_seals: SealCount = 0,
  // These aren't Words, so that one of the wrong size cuts the plan and doesn't lose the whole
  // save.
  planned: List<Text> = [],
}

pub Progress is Json

pub fn storage_key(number: Int) -> Text { "session-{number}" }

spec fn Progress.records(self, sitting: Sitting) -> Bool {
  @proposals == sitting.motions.map(motion => motion.word)
}

// A proposal that's out of order is passed over.
pub fn Progress.sitting(self, session: Session) -> Sitting {
  claim identical(result.session, session)

  // Whatever sitting was saved, that's the one that comes back.
  claim every saved: Sitting {
    if identical(saved.session, session) and @records(saved) { result.motions == saved.motions }
  }

  var sitting = Sitting(session)
  for count, word in @proposals {
    invariant identical(sitting.session, session)
    invariant every saved: Sitting {
      if identical(saved.session, session) and @records(saved) {
        sitting.motions == saved.motions[..count]
      }
    }

    _ = sitting.propose(word)
  }

  sitting
}

pub fn Progress.plan(self, session: Session) -> Plan {
  claim identical(result.sitting, @sitting(session)) and result.is_cut_from(@planned)

  // Whatever plan was saved, that's the one that comes back.
  claim every saved: Plan {
    if identical(saved.sitting, result.sitting) and saved.chain[..] == @planned {
      result.chain == saved.chain
    }
  }

  Plan(@sitting(session), @planned)
}

pub fn Progress.seals(self, session: Session) -> List<Seal> {
  spec is_won = @sitting(session).law() == session.goal
  claim result.has(:enacted) == is_won
  claim result.has(:swift) == (is_won and @sitting(session).motions.size == session.chain.size - 1)
  claim result.has(:unaided) == (is_won and not @was_helped)
  claim result.size == Seal.all.count(seal => result.has(seal))

  sitting = @sitting(session)
  if sitting.outcome() != :won { return [] }
  Seal.all.filter(seal => match seal {
    :enacted => true
    :swift => sitting.motions.size == session.fewest_motions()
    :unaided => not @was_helped
  })
}

// The motion lapses if the law has changed since it was drafted, as it may have in another tab.
pub fn Progress.propose(edit self, session: Session, motion: Motion) {
  spec before = (old self).sitting(session)
  spec is_in_order = before.outcome() == :undecided
    and before.law() == motion.law
    and words.is_amendment(motion.law, motion.word)
  claim if is_in_order {
    @sitting(session).motions == before.motions + [motion]
  } else {
    identical(self, old self)
  }

  claim if is_in_order { @most_seals == max(old @most_seals, @seals(session).size) }
  claim @was_helped == old @was_helped
  claim if is_in_order {
    @planned == (old self).plan(session).after_motion(@sitting(session)).chain
  }

  plan = @plan(session)
  var sitting = @sitting(session)
  if sitting.law() == motion.law and sitting.propose(motion.word) {
    @keep(plan.after_motion(sitting))
    prove @records(sitting) and @sitting(session).motions == sitting.motions
  }
}

pub fn Progress.take_back(edit self, session: Session) {
  spec before = (old self).sitting(session).motions
  claim @sitting(session).motions == before[..max(0, before.size - 1)]
  claim @was_helped and @most_seals == old @most_seals
  claim @planned == (old self).plan(session).after_taking_back(@sitting(session)).chain

  plan = @plan(session)
  var sitting = @sitting(session)
  sitting.take_back()
  @was_helped = true
  @keep(plan.after_taking_back(sitting))
}

pub fn Progress.take_hint(edit self) {
  // A hint is help, and it changes neither the game nor the plan.
  claim identical(self, Progress { ..old self, was_helped: true })

  @was_helped = true
}

pub fn Progress.start_again(edit self) {
  claim @proposals.is_empty() and not @was_helped and @most_seals == old @most_seals
  claim @planned.is_empty()

  self = Progress { most_seals: @most_seals, planned: [] }
}

// The step lapses if the plan's last word has changed since it was weighed, as a motion does.
pub fn Progress.add_to_plan(edit self, session: Session, step: Motion) {
  // Planning never changes the game, and isn't help.
  claim identical(self, Progress { ..old self, planned: @planned })

  spec before = (old self).plan(session)
  claim if before.last_word() == step.law and before.can_add(step.word) {
    @planned == before.chain + [step.word]
  } else {
    @planned == old @planned
  }

  var plan = @plan(session)
  if plan.last_word() == step.law and plan.add(step.word) { @planned = plan.chain }
}

pub fn Progress.strike_after(edit self, session: Session, word: Word) {
  claim identical(self, Progress { ..old self, planned: @planned })

  spec before = (old self).plan(session)
  claim if word == before.sitting.law() { @planned.is_empty() }
  claim every i, kept in before.chain {
    if kept == word { @planned == before.chain[..i + 1] }
  }

  var plan = @plan(session)
  plan.strike_after(word)
  @planned = plan.chain
}

fn Progress.keep(edit self, plan: Plan) {
  @proposals = plan.sitting.motions.map(motion => motion.word)
  @planned = plan.chain
  @most_seals = max(@most_seals, @seals(plan.sitting.session).size)
}

pub proof fn a_save_reads_back(progress: Progress) {
  claim json.try_decode<Progress>(json.encode(progress)) == progress
}

pub proof fn each_session_has_its_own_save(number: Size, other: Size) {
  claim if number != other { storage_key(number) != storage_key(other) }
}
