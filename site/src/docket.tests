import ./sitting { Sitting }

test "each bill can be won by its chain, and the direct jump gets no votes" {
  session = session_for(each(1..=14))
  var sitting = Sitting(session)
  for word in session.chain[1..] { expect sitting.propose(word) }
  expect sitting.outcome() == :won and sitting.motions_left() == 3
  expect session.house.ayes(session.start, session.goal) == 0
  expect election.is_decorous(session.house)
  expect session.house.banners.all(banner => Set.of(banner.letters).size == 6)
}

expect session_for(1).chain == ["WORK", "CORK", "COOK", "COOP", "CLOP", "PLOP", "PLOY", "PLAY"]
expect (title_for(12), title_for(13)) == ("The Budget Bill", "A Snap Session")
expect session_for(99_999_999).fewest_motions() >= 4
expect number_on(time.Date { year: 2027, month: 1, day: 8 }) == 20270108
