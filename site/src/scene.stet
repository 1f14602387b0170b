// What the house is doing at the moment.
import ./sitting { Motion }

pub type Scene =
  | assembled
  | drafted(Motion)   // The player has chosen a word, and may still change their mind.
  | dividing(Motion)  // The riders are on their way to vote.
  | divided(Motion)
  | polled(Motion)  // The direct jump has been tried, in a straw poll that binds nobody.
  | planning
  | weighed(Motion)  // The player has chosen a step for the plan, and hasn't added it yet.
  | stumped          // A hint has found that the plan can't win, whatever is added.

// The motion that's been chosen, but not yet counted.
pub fn Scene.draft(self) -> Motion? {
  match self {
    :drafted(motion) | :dividing(motion) | :weighed(motion) => motion
    :assembled | :divided(_) | :polled(_) | :planning | :stumped => none
  }
}

// The motion on which the riders have taken sides.
pub fn Scene.division(self) -> Motion? {
  match self {
    :dividing(motion) | :divided(motion) | :polled(motion) => motion
    :assembled | :drafted(_) | :planning | :weighed(_) | :stumped => none
  }
}

// The motion whose count is known.
pub fn Scene.counted(self) -> Motion? {
  if self is :dividing(_) { none } else { @division() }
}
