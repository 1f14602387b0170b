// What the Speaker tells the player.
import ./plan { Plan }
import ./scene { Scene }
import ./sitting { Motion, Sitting }
import ./wording { tally }
import ./words { Word }

const how_to_strike = "Strike it, by pressing the word before it in the plan."

pub data Ruling { headline: Text, detail: Text }

pub fn ruling(plan: Plan, scene: Scene, is_putting: Bool) -> Ruling {
  sitting = plan.sitting
  match scene {
    :assembled => Ruling {
      headline: "Turn {sitting.law()} into {sitting.session.goal}, one letter at a time.",
      detail: "Choose a word. A rider votes aye only if it scores higher on their banner, and five ayes carry it.",
    }
    :drafted(motion) => Ruling {
      headline: "Shall {motion.law} become {motion.word}?",
      detail: how_to_count(motion),
    }
    :dividing(motion) => Ruling {
      headline: "Division! Clear the field!",
      detail: "Those for {motion.word} ride to the right, and those against to the left.",
    }
    :divided(motion) if is_putting and plan.chain.first() is some(next) => Ruling {
      ..verdict(sitting, motion),
      detail: "The plan goes on with {next}.",
    }
    :divided(motion) => verdict(sitting, motion)
    :polled(motion) => Ruling {
      headline: "Straight from {motion.law} to {motion.word}? Defeated, {tally(sitting.session.house, motion)}.",
      detail: "Nobody wants it, so you’ll have to go the long way round. That straw poll cost you no motion.",
    }
    :planning => Ruling {
      headline: "This is only a plan. The law still reads {sitting.law()}.",
      detail: what_to_plan(plan),
    }
    :weighed(step) => Ruling {
      headline: "Plan {step.word} after {step.law}?",
      detail: how_to_count(step),
    }
    :stumped if plan.first_defeat() is some(word) => Ruling {
      headline: "{word} would be defeated.",
      detail: how_to_strike,
    }
    :stumped => Ruling {
      headline: "This plan can’t win by going on from {plan.last_word()}.",
      detail: if sitting.is_goal_in_reach() {
        "Press an earlier word in the plan to strike those after it, and try another way."
      } else {
        outlook(sitting)
      },
    }
  }
}

fn how_to_count(motion: Motion) -> Text {
  swap = motion.swap() else panic("only an amendment can be drafted")
  "Read the banners: you need five riders who rate {Char(swap.inserted)} above {Char(swap.struck)}. "
    + "A letter that isn’t on a banner counts 0."
}

fn what_to_plan(plan: Plan) -> Text {
  // The Speaker asks for a word just when there's one to choose.
  claim result.starts_with("Choose a word") == any word: Word { plan.can_add(word) }

  obstacle = plan.obstacle()
    else return "Choose a word to follow {plan.last_word()}. Planning calls no vote and uses no motion."
  match obstacle {
    :at_goal => "Nothing can follow the goal. Put the plan to see how they vote."
    :full => "The plan takes every motion that’s left, so nothing more can be added."
    :dead_end => {
      // With nothing planned, it's the law that has had each of its amendments defeated.
      way_out = if plan.chain.is_empty() { outlook(plan.sitting) } else { how_to_strike }
      "Nothing can follow {plan.last_word()}. {way_out}"
    }
  }
}

fn verdict(sitting: Sitting, motion: Motion) -> Ruling {
  session = sitting.session
  is_carried = session.house.carries(motion.law, motion.word)
  count = tally(session.house, motion)
  Ruling {
    headline: if is_carried {
      "Carried, {count}. The law now reads {motion.word}."
    } else {
      "Defeated, {count}. The law still reads {motion.law}."
    },
    detail: match sitting.outcome() {
      :won => "You’ve won! And every one of the nine liked {session.start} better."
      :lost => "That was your last motion, and the house rides home without {session.goal}."
      :undecided => outlook(sitting)
    },
  }
}

fn outlook(sitting: Sitting) -> Text {
  astray = sitting.motions_astray()
  if astray == 0 { return "Choose your next word." }
  "{sitting.session.goal} is now out of reach. Take back {astray.with_noun("motion", "motions")}, or start again."
}

// The line that's sewn along the top of the tapestry.
pub fn inscription(sitting: Sitting, scene: Scene) -> Text {
  match scene {
    :assembled => "HERE THE LAW READS {sitting.law()}"
    :drafted(motion) => "HERE THEY PONDER {motion.word}"
    :dividing(_) => "HERE THE HOUSE DIVIDES"
    :divided(_) if sitting.outcome() == :won => "HERE ALL NINE ARE OUTWITTED"
    :divided(motion) if motion.word == sitting.law() => "HERE {motion.word} IS MADE LAW"
    :divided(motion) => "HERE {motion.word} IS THROWN OUT"
    :polled(motion) => "HERE NOBODY WANTS {motion.word}"
    :planning | :weighed(_) | :stumped => "HERE A SCHEME IS HATCHED"
  }
}
