import ./fixtures { lead_to_gold }

fn seals_for(proposals: List<Word>, was_helped: Bool = false) -> List<Seal> {
  Progress { proposals, was_helped }.seals(lead_to_gold())
}

expect seals_for(["LOAD", "GOAD"]) == []
expect seals_for(["LOAD", "GOAD", "GOLD"]) == [:enacted, :swift, :unaided]
expect seals_for(["HEAD", "LOAD", "GOAD", "GOLD"]) == [:enacted, :unaided]
expect seals_for(["LOAD", "GOAD", "GOLD"], was_helped: true) == [:enacted, :swift]

test "the best result outlasts a worse one and a fresh start" {
  session = lead_to_gold()
  var progress = Progress { proposals: ["LOAD", "GOAD"] }
  progress.propose(session, Motion { law: "GOAD", word: "GOLD" })
  progress.take_back(session)
  progress.propose(session, Motion { law: "GOAD", word: "GOLD" })
  expect progress.seals(session) == [:enacted, :swift]
  progress.start_again()
  expect progress == Progress { most_seals: 3 }
}

test "a motion lapses if the law has changed since it was put" {
  var progress = Progress {}
  progress.propose(lead_to_gold(), Motion { law: "READ", word: "HEAD" })
  expect progress == Progress {}
}

test "a replay passes over what's out of order, including all that follows a win" {
  progress = Progress { proposals: ["GOLD", "LOAD", "LOAD", "éé", "GOAD", "GOLD", "MOLD"] }
  expect progress.sitting(lead_to_gold()).motions.map(motion => motion.word)
    == ["LOAD", "GOAD", "GOLD"]
}
