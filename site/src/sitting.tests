import ./fixtures { lead_to_gold }

fn after(proposals: [Word]) -> Sitting {
  var sitting = Sitting(lead_to_gold())
  for word in proposals { expect sitting.propose(word) }
  sitting
}

test "a motion that's defeated is spent, and leaves the law alone" {
  sitting = after(["HEAD"])
  expect sitting.law() == "LEAD" and sitting.motions_left() == 4
}

test "a motion that's out of order costs nothing" {
  var sitting = after([])
  expect not sitting.propose(each("LEAD", "GOLD", "LXAD", "load"))
  expect sitting.motions_left() == 5
}

test "the last motion can win" {
  sitting = after(["HEAD", "LOAD", "TOAD", "GOAD", "GOLD"])
  expect sitting.outcome() == :won and sitting.motions_left() == 0
  expect sitting.laws() == ["LEAD", "LOAD", "GOAD", "GOLD"]
}

test "nothing can be proposed once a sitting is won or lost" {
  var won = after(["LOAD", "GOAD", "GOLD"])
  expect not won.propose("MOLD")
  var lost = after(["HEAD", "HEAD", "HEAD", "LOAD", "GOAD"])
  expect lost.outcome() == :lost and not lost.propose("GOLD")
}

test "advice counts the motions that are left" {
  expect after(["HEAD", "HEAD"]).best_word() == "LOAD"
  expect after(["HEAD", "HEAD", "HEAD"]).best_word() is none
  expect after(["HEAD", "HEAD", "HEAD", "LOAD"]).motions_astray() == 2
}

test "advice sees a dead end" {
  expect after(["LOAD"]).motions_astray() == 0
  expect after(["LOAD", "ROAD", "ROAR"]).motions_astray() == 2
  expect after(["LOAD", "GOAD", "GOLD"]).motions_astray() == 0
}

test "following the advice wins, whatever came before" (choices: [u8]) {
  var sitting = after([])
  for choice in choices {
    offered = words.amendments(sitting.law())
    _ = sitting.propose(offered[Int(choice) % offered.size])
  }

  for _ in 0..sitting.motions_astray() { sitting.take_back() }
  while sitting.best_word() is some(word) { expect sitting.propose(word) }
  expect sitting.outcome() == :won
}

test "taking back refunds one motion, even the winning one, and does nothing at the start" {
  played: List<Word> = ["HEAD", "LOAD", "GOAD", "GOLD"]
  count = each(0..=4)
  var sitting = after(played[..count])
  sitting.take_back()
  expect sitting == after(played[..max(0, count - 1)])
}
