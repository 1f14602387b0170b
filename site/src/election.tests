test "a snap session takes at least four motions, and no banner has a letter twice" {
  session = snap_session(each(0..30), 3)
  expect session.fewest_motions() >= 4
  expect session.house.banners.all(banner => Set.of(banner.letters).size == 6)
}

test "a seed always gives the same session, and the next seed gives another" {
  expect snap_session(7, 3) == snap_session(7, 3)
  expect snap_session(7, 3) != snap_session(8, 3)
}

test "no house is elected for a goal that's one step away, since five riders would want it" {
  var rng = random.new(1)
  expect elect(edit rng, ["WORK", "CORK"]) is none
}

expect not is_decorous(House("ABCDEF ".repeat(8) + each("SEXABC", "ABCSEX")))
