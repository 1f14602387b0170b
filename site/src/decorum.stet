// A banner's letters are drawn at random, and now and then spell something offensive.
import ./house { Banner }

// Changing either list would give new puzzles to the snap sessions that draw what was changed.
const refused_words: List<Text> = [
  "BITCH", "CHINK", "CLIT", "CUNT", "DAGO", "DICK", "DYKE", "FUCK", "NAZI", "PAKI", "PORN", "RAPE",
  "SHIT", "SLUT", "SPIC", "TARD", "WANK", "WHORE",
]

const refused_rows: List<Text> = [
  "CUM", "FAG", "FCK", "FUC", "FUK", "JAP", "KYS", "NIG", "SEX", "WOG", "WOP",
]

// A word may run from the top row into the bottom one, but three letters count only as a whole row.
pub fn is_refused(banner: Banner) -> Bool {
  letters = banner.letters[..]
  refused_words.any(word => letters.contains(word))
    or refused_rows.any(row => letters.starts_with(row) or letters.ends_with(row))
}
