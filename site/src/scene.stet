// What the house is doing at the moment.
import ./sitting { Motion }

pub type Scene =
  | assembled
  | drafted(Motion)   // The player has chosen a word, and may still change their mind.
  | dividing(Motion)  // The riders are on their way to vote.
  | divided(Motion)

pub fn Scene.motion(self) -> Motion? {
  match self {
    :assembled => none
    :drafted(motion) | :dividing(motion) | :divided(motion) => motion
  }
}

// The motion that's been chosen, but not yet counted.
pub fn Scene.draft(self) -> Motion? {
  match self {
    :drafted(motion) | :dividing(motion) => motion
    :assembled | :divided(_) => none
  }
}
