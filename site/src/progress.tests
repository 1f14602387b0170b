import ./fixtures { lead_to_gold }

fn seals_for(proposals: List<Word>, was_helped: Bool = false) -> List<Seal> {
  Progress { proposals, was_helped }.seals(lead_to_gold())
}

expect seals_for(["LOAD", "GOAD"]) == []
expect seals_for(["LOAD", "GOAD", "GOLD"]) == [:enacted, :swift, :unaided]
expect seals_for(["HEAD", "LOAD", "GOAD", "GOLD"]) == [:enacted, :unaided]
expect seals_for(["LOAD", "GOAD", "GOLD"], was_helped: true) == [:enacted, :swift]

test "the best result outlasts a worse one and a fresh start" {
  session = lead_to_gold()
  var progress = Progress { proposals: ["LOAD", "GOAD"] }
  progress.propose(session, "GOLD")
  progress.take_back(session)
  progress.propose(session, "GOLD")
  expect progress.seals(session) == [:enacted, :swift]
  progress.start_again()
  expect progress == Progress { most_seals: 3 }
}
