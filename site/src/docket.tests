import ./decorum
import ./sitting { Sitting }

// Each line has a session's number, its banners, its allotted motions and its chain. Some are there
// for a rare turn: 151, 171, 344, 1660 and 20270112 throw out a refused banner, 57 and 360 keep
// three letters that only run across the rows, 25585 needs the last alteration that's allowed, and
// 35664 takes ten attempts.
const pinned_sessions: Str = embed "pinned_sessions.txt"

// An address or a save has only a session's number. So if this fails, a change has given people a
// different puzzle from the one that they shared or were playing.
test "a number gives the session that it always has" {
  line = each(pinned_sessions.lines())
  number = line.cut(' ').0.to_int() else panic("each line begins with a number")
  session = session_for(number)
  banners = session.house.banners.map(banner => banner.letters.utf8_lossy()).join(" ")
  expect "{number} | {banners} | {session.allotted} | {session.chain.join(" ")}" == line
}

test "each bill can be won by its chain, and the direct jump gets no votes" {
  session = session_for(each(1..=14))
  var sitting = Sitting(session)
  for word in session.chain[1..] { expect sitting.propose(word) }
  expect sitting.outcome() == :won and sitting.motions_left() == 3
  expect session.house.ayes(session.start, session.goal) == 0
  expect not session.house.banners.any(decorum.is_refused)
  expect session.house.banners.all(banner => Set.of(banner.letters).size == 6)
}

test "a bill stands in for a snap session that runs out of attempts" {
  expect session_for(35664, max_attempts: 9) == session_for(12)
  expect session_for(35664, max_attempts: 10) == session_for(35664)
}

test "a session's hints follow its chain, and so have a different majority each time" {
  session = session_for(each(1..=20))
  var sitting = Sitting(session)
  while sitting.best_word() is some(word) { expect sitting.propose(word) }
  expect sitting.laws() == session.chain
}

test "a player may win by using a majority twice" {
  session = session_for(11)
  var sitting = Sitting(session)
  for word in "SLOT CLOT COOT COAT COST CAST FAST".words() { expect sitting.propose(word) }
  majorities = sitting.motions.map(motion => session.house.votes(motion.law, motion.word))
  expect sitting.outcome() == :won and sitting.laws().size == 8 and Set.of(majorities).size == 6
}

expect session_for(1).chain == ["WORK", "CORK", "COOK", "COOP", "CLOP", "PLOP", "PLOY", "PLAY"]
expect (title_for(12), title_for(13)) == ("The Budget Bill", "A Snap Session")
expect session_for(99_999_999).fewest_motions() >= 4
expect number_on(time.Date { year: 2027, month: 1, day: 8 }) == 20270108

test "only a number that has eight digits leads to a random one" {
  expect (after(12), after(9_999_999)) == (13, 10_000_000)
  (drawn, number) = each((0, 13), (98_999, 99_012))
  Random.below.answer_next(drawn)
  expect after(each(10_000_000, 20270108, 99_999_999)) == number
  expect Random.below.calls[0].args.n == 99_000
}
