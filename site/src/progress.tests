import ./docket
import ./fixtures { lead_to_gold }
import ./model { neighbors, second_session }

fn seals_for(proposals: List<Word>, was_helped: Bool = false) -> List<Seal> {
  Progress { proposals, was_helped }.seals(lead_to_gold())
}

expect seals_for(["LOAD", "GOAD"]) == []
expect seals_for(["LOAD", "GOAD", "GOLD"]) == [:enacted, :swift, :unaided]
expect seals_for(["HEAD", "LOAD", "GOAD", "GOLD"]) == [:enacted, :unaided]
expect seals_for(["LOAD", "GOAD", "GOLD"], was_helped: true) == [:enacted, :swift]

test "the best result outlasts a worse one and a fresh start" {
  session = lead_to_gold()
  var progress = Progress { proposals: ["LOAD", "GOAD"] }
  progress.propose(session, Motion { law: "GOAD", word: "GOLD" })
  progress.take_back(session)
  progress.propose(session, Motion { law: "GOAD", word: "GOLD" })
  expect progress.seals(session) == [:enacted, :swift]
  progress.start_again()
  expect progress == Progress { most_seals: 3 }
}

test "a motion lapses if the law has changed since it was put" {
  var progress = Progress {}
  progress.propose(lead_to_gold(), Motion { law: "READ", word: "HEAD" })
  expect progress == Progress {}
}

test "a replay passes over what's out of order, including all that follows a win" {
  progress = Progress { proposals: ["GOLD", "LOAD", "LOAD", "éé", "GOAD", "GOLD", "MOLD"] }
  expect progress.sitting(lead_to_gold()).motions.map(motion => motion.word)
    == ["LOAD", "GOAD", "GOLD"]
}

// The plan is read from `planned`, so a word that has been cut mustn't still be there.
fn plan_after(proposals: List<Word>, planned: List<Text>, word: Word?) -> Text {
  session = lead_to_gold()
  var progress = Progress { proposals, planned }
  if word is some(proposed) {
    progress.propose(session, Motion { law: progress.sitting(session).law(), word: proposed })
  } else {
    progress.take_back(session)
  }

  expect progress.plan(session).chain.join(" ") == progress.planned.join(" ")
  progress.planned.join(" ")
}

test "a carried word leaves the plan with all before it, and any other empties it" {
  expect plan_after([], ["LOAD", "GOAD", "GOLD"], "LOAD") == "GOAD GOLD"
  expect plan_after([], ["READ", "ROAD", "LOAD", "GOAD"], "LOAD") == "GOAD"

  // HEAD is one letter from READ too.
  expect plan_after([], ["HEAD", "HEAT"], "READ") == ""
}

test "a defeat cuts the plan at that step, or to the motions that are left" {
  expect plan_after([], ["HEAD", "HEAT"], "HEAD") == ""
  expect plan_after([], ["READ", "HEAD"], "HEAD") == "READ HEAD"
  expect plan_after([], ["LOAD", "ROAD", "TOAD", "GOAD", "GOLD"], "HEAD") == "LOAD ROAD TOAD GOAD"
}

test "taking back a carried motion puts its word at the front of a plan that isn't empty" {
  expect plan_after(["LOAD"], ["GOAD", "GOLD"], none) == "LOAD GOAD GOLD"
  expect plan_after(["LOAD"], ["ROAD", "READ", "LEAD", "LEAP"], none) == "LOAD ROAD READ"
  expect plan_after(["LOAD"], [], none) == ""
  expect plan_after(["HEAD"], ["LOAD"], none) == "LOAD"
}

test "what was cut from a saved plan doesn't come back when the game moves" {
  expect plan_after(["HEAD"], ["HEAD", "HEAT"], none) == ""
  expect plan_after(["LOAD"], ["GOLD"], none) == ""
  expect plan_after([], ["HEAT", "LOAD", "GOAD"], "LOAD") == ""
}

test "a step lapses if the plan has changed since it was weighed" {
  var progress = Progress { planned: ["READ"] }
  progress.add_to_plan(lead_to_gold(), Motion { law: "LEAD", word: "HEAD" })
  expect progress == Progress { planned: ["READ"] }
  progress.add_to_plan(lead_to_gold(), Motion { law: "READ", word: "HEAD" })
  expect progress == Progress { planned: ["READ", "HEAD"] }
}

test "an older save has an empty plan, and a damaged plan loses none of the game" {
  (saved, kept) = each(
    (`{"proposals":["LOAD"],"was_helped":false,"most_seals":0}`, ""),
    (`{"proposals":["LOAD"],"planned":["GOAD","HORSE","GOLD"]}`, "GOAD"),
    (`{"proposals":["LOAD"],"planned":["éé",""]}`, ""),
  )
  plan = json.decode<Progress>(saved).plan(lead_to_gold())
  expect plan.sitting.law() == "LOAD" and plan.chain.join(" ") == kept
}

type Step = add(u8) | strike(u8) | call(u8) | call_planned(u8) | take_back | start_again

// A few words that are close together, so that plans and motions often meet.
const nearby: List<Text> = ["DEAD", "GOAD", "GOAL", "GOLD", "LEAD", "LOAD", "READ", "ROAD", "TOAD"]

fn pick(offered: [Text], choice: u8) -> Word? {
  if offered.is_empty() { return none }
  Word(offered[Int(choice) % offered.size])
}

test "the plan agrees with a plain model, however the game moves" (steps: List<Step>) {
  set_time_limit(120s)
  session = docket.session_for(2)
  var progress = Progress {}, plain = second_session()
  for step in steps {
    law = Word(plain.law())
    last = Word(plain.plan.last() else law)
    match step {
      :add(choice) => {
        word = pick(neighbors(last).filter(other => nearby.has(other)), choice) else continue
        progress.add_to_plan(session, Motion { law: last, word })
        if plain.plannable().has(word) { plain.plan.push(word) }
      }
      :strike(choice) => {
        plain.plan.truncate(Int(choice) % (plain.plan.size + 1))
        progress.strike_after(session, Word(plain.plan.last() else law))
      }
      :call(choice) | :call_planned(choice) => {
        wanted = if step is :call(_) { nearby } else { plain.plan }
        word = pick(neighbors(law).filter(other => wanted.has(other)), choice) else continue
        progress.propose(session, Motion { law, word })
        if not plain.is_over() { plain.put(word) }
      }
      :take_back => {
        progress.take_back(session)
        plain.take_back()
      }
      :start_again => {
        progress.start_again()
        plain.start_again()
      }
    }

    expect progress.planned == plain.plan and progress.sitting(session).law() == plain.law()
  }
}
