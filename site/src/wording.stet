// Turns the game's facts into words.
import ./house { Banner, House, rider_count }
import ./sitting { Motion }

pub fn signed(number: Int) -> Text {
  if number > 0 { "+{number}" } else if number < 0 { "−{-number}" } else { "0" }
}

pub fn tastes(banner: Banner) -> Text {
  letters = banner.letters.map(letter => "{Char(letter)}")
  "loves {letters[..3].join(", ")} and loathes {letters[3..].reversed().join(", ")}"
}

// The ayes come first, as in "4–5".
pub fn tally(house: House, motion: Motion) -> Text {
  ayes = house.ayes(motion.law, motion.word)
  "{ayes}–{rider_count - ayes}"
}
