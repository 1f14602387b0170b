test "a snap session takes at least four motions, and no banner has a letter twice" {
  session = snap_session(each(0..30), 3, 100) else panic("no session was made")
  expect session.fewest_motions() >= 4
  expect session.house.banners.all(banner => Set.of(banner.letters).size == 6)
}

test "any seed gets its session well within the limit on attempts" (seed: u32) {
  set_time_limit(120s)
  expect snap_session(seed, 3, 20) is not none
}

test "a seed always gives the same session, and the next seed gives another" {
  expect snap_session(7, 3, 100) == snap_session(7, 3, 100)
  expect snap_session(7, 3, 100) != snap_session(8, 3, 100)
}

test "no house is elected for a goal that's one step away, since five riders would want it" {
  var rng = random.new(1)
  expect elect(edit rng, ["WORK", "CORK"]) is none
}
