// What's saved about a session. Only the proposals are kept, and they're put to the house again to
// get the sitting back, so nothing in storage can bend the rules.
import json { Json }
import ./session { Session }
import ./sitting { Motion, Sitting }
import ./words { Word }

pub table Seal | label: Str | condition: Str {
  enacted      | "Enacted"  | "Reach the goal."
  swift        | "Swift"    | "Use the fewest motions."
  unaided      | "Unaided"  | "Take no hint, and take nothing back."
}

pub type SealCount = Int where 0 <= it <= 3

pub data Progress {
  proposals: List<Word> = [],
  was_helped: Bool = false,
  most_seals: SealCount = 0,
}

pub Progress is Json

pub fn storage_key(number: Int) -> Text { "session-{number}" }

pub fn Progress.sitting(self, session: Session) -> Sitting {
  var sitting = Sitting(session)
  for word in @proposals { _ = sitting.propose(word) }
  sitting
}

pub fn Progress.seals(self, session: Session) -> List<Seal> {
  sitting = @sitting(session)
  if sitting.outcome() != :won { return [] }
  Seal.all.filter(seal => match seal {
    :enacted => true
    :swift => sitting.motions.size == session.fewest_motions()
    :unaided => not @was_helped
  })
}

// A vote takes a while, so the motion lapses if the law has changed since it was put.
pub fn Progress.propose(edit self, session: Session, motion: Motion) {
  var sitting = @sitting(session)
  if sitting.law() == motion.law and sitting.propose(motion.word) { @keep(sitting) }
}

pub fn Progress.take_back(edit self, session: Session) {
  var sitting = @sitting(session)
  sitting.take_back()
  @was_helped = true
  @keep(sitting)
}

pub fn Progress.start_again(edit self) { self = Progress { most_seals: @most_seals } }

fn Progress.keep(edit self, sitting: Sitting) {
  @proposals = sitting.motions.map(motion => motion.word)
  @most_seals = max(@most_seals, @seals(sitting.session).size)
}
