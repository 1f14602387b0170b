// What the Speaker tells the player.
import ./scene { Scene }
import ./sitting { Motion, Sitting }
import ./wording { tally }

pub data Ruling { headline: Text, detail: Text }

pub fn ruling(sitting: Sitting, scene: Scene) -> Ruling {
  match scene {
    :assembled => Ruling {
      headline: "Turn {sitting.law()} into {sitting.session.goal}, one letter at a time.",
      detail: "Choose a word. A rider votes aye only if it scores higher on their banner, and five ayes carry it.",
    }
    :drafted(motion) => question(motion)
    :dividing(motion) => Ruling {
      headline: "Division! Clear the field!",
      detail: "Those for {motion.word} ride to the right, and those against to the left.",
    }
    :divided(motion) => verdict(sitting, motion)
    :polled(motion) => Ruling {
      headline: "Straight from {motion.law} to {motion.word}? Defeated, {tally(sitting.session.house, motion)}.",
      detail: "Nobody wants it, so you’ll have to go the long way round. That straw poll cost you no motion.",
    }
  }
}

fn question(motion: Motion) -> Ruling {
  swap = motion.swap() else panic("only an amendment can be drafted")
  Ruling {
    headline: "Shall {motion.law} become {motion.word}?",
    detail: "Read the banners: you need five riders who rate {Char(swap.inserted)} above {Char(swap.struck)}. "
      + "A letter that isn’t on a banner counts 0.",
  }
}

fn verdict(sitting: Sitting, motion: Motion) -> Ruling {
  session = sitting.session
  is_carried = session.house.carries(motion.law, motion.word)
  count = tally(session.house, motion)
  Ruling {
    headline: if is_carried {
      "Carried, {count}. The law now reads {motion.word}."
    } else {
      "Defeated, {count}. The law still reads {motion.law}."
    },
    detail: match sitting.outcome() {
      :won => "You’ve won! And every one of the nine liked {session.start} better."
      :lost => "That was your last motion, and the house rides home without {session.goal}."
      :undecided => outlook(sitting)
    },
  }
}

fn outlook(sitting: Sitting) -> Text {
  astray = sitting.motions_astray()
  if astray == 0 { return "Choose your next word." }
  "{sitting.session.goal} is now out of reach. Take back {astray.with_noun("motion", "motions")}, or start again."
}

// The line that's sewn along the top of the tapestry.
pub fn inscription(sitting: Sitting, scene: Scene) -> Text {
  match scene {
    :assembled => "HERE THE LAW READS {sitting.law()}"
    :drafted(motion) => "HERE THEY PONDER {motion.word}"
    :dividing(_) => "HERE THE HOUSE DIVIDES"
    :divided(_) if sitting.outcome() == :won => "HERE ALL NINE ARE OUTWITTED"
    :divided(motion) if motion.word == sitting.law() => "HERE {motion.word} IS MADE LAW"
    :divided(motion) => "HERE {motion.word} IS THROWN OUT"
    :polled(motion) => "HERE NOBODY WANTS {motion.word}"
  }
}
