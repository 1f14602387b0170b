const listed_words =
  "BITCH CHINK CLIT CUNT DAGO DICK DYKE FUCK NAZI PAKI PORN RAPE SHIT SLUT SPIC TARD WANK WHORE"

const listed_rows = "CUM FAG FCK FUC FUK JAP KYS NIG SEX WOG WOP"

// Puts `letters` on a banner from position `at`. The digits around them can't spell anything.
fn banner_with(letters: Str, at: Int) -> Banner {
  Banner("123456"[..at] + letters + "123456"[at + letters.size..])
}

// Adding a word or a row, or taking one away, would change the few snap sessions that draw it.
expect refused_words.join(" ") == listed_words and refused_rows.join(" ") == listed_rows

test "a word is refused wherever it begins" {
  word = each(listed_words.words().list())
  for at in 0..=6 - word.size { expect is_refused(banner_with(word, at)) }
}

test "a word that has any one letter changed is allowed, unless that leaves a refused row" {
  word = each(listed_words.words().list())
  for at in 0..=6 - word.size {
    for changed in at..at + word.size {
      var banner = banner_with(word, at)
      banner.sew(changed, '0')
      expect is_refused(banner) == (banner == Banner("FUC056"))
    }
  }
}

test "three letters are refused as a whole row, and allowed across the two" {
  (row, at) = (each(listed_rows.words().list()), each(0..=3))
  expect is_refused(banner_with(row, at)) == (at == 0 or at == 3)
}

expect is_refused(Banner(each("SHITNF", "TRAPEU", "TLSPIC", "FCKAIP")))
expect not is_refused(Banner(each("UFAGTS", "EFCKRO", "TNFSHI")))
