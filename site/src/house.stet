// The nine riders' banners, and how they vote.
import ./words { Word }

pub const rider_count = 9
pub const majority = 5
pub const banner_size = 6

// What each position on a banner is worth, from the letter loved most to the one loathed most.
pub const points = [3, 2, 1, -1, -2, -3]

pub type Seat = Int where 0 <= it < rider_count

pub type Banner { pub readonly letters: [u8; banner_size] }
  claim @letters.all_distinct(letter => letter)

fn are_different(letters: [u8]) -> Bool {
  claim result == letters.all_distinct(letter => letter)

  Set.of(letters).size == letters.size
}

// Reads a banner that's written as its six letters, the best loved first.
pub fn Banner.new(letters: Str) -> Banner {
  require letters.size == banner_size and are_different(letters)
  claim result.letters[..] == letters.bytes

  Banner { letters: [letters[0], letters[1], letters[2], letters[3], letters[4], letters[5]] }
}

// A letter that's on the banner already changes places, so that it's never there twice.
pub fn Banner.sew(edit self, position: Int, letter: u8) {
  if @letters.find(letter) is some(other) { @letters[other] = @letters[position] }
  @letters[position] = letter
}

// A letter that isn't on the banner is worth nothing.
pub fn Banner.worth(self, letter: u8) -> Int {
  claim result
    == 3 * Int(letter == @letters[0])
      + 2 * Int(letter == @letters[1])
      + Int(letter == @letters[2])
      - Int(letter == @letters[3])
      - 2 * Int(letter == @letters[4])
      - 3 * Int(letter == @letters[5])

  position = @letters.find(letter) else return 0
  points[position]
}

// A letter counts each time that it's in the word.
pub fn Banner.score(self, word: Word) -> Int {
  claim result
    == 3 * times_in(word, @letters[0])
      + 2 * times_in(word, @letters[1])
      + times_in(word, @letters[2])
      - times_in(word, @letters[3])
      - 2 * times_in(word, @letters[4])
      - 3 * times_in(word, @letters[5])
  claim -12 <= result <= 12

  prove every letter: u8 {
    times_in(word, letter)
      == Int(word[0] == letter)
        + Int(word[1] == letter)
        + Int(word[2] == letter)
        + Int(word[3] == letter)
  }

  @worth(word[0]) + @worth(word[1]) + @worth(word[2]) + @worth(word[3])
}

spec fn times_in(word: Word, letter: u8) -> Int { word.bytes.count(other => other == letter) }

pub fn Banner.votes_aye(self, law: Word, word: Word) -> Bool { @score(word) > @score(law) }

pub data House { banners: List<Banner> } where banners.size == rider_count

// Reads nine banners that have spaces between them.
pub fn House.new(banners: Str) -> House {
  House { banners: banners.words().list().map(letters => Banner(letters)) }
}

// Returns whether the rider in each seat votes aye.
pub fn House.votes(self, law: Word, word: Word) -> List<Bool> {
  claim result.size == 9
  claim every seat, banner in @banners { result[seat] == (banner.score(word) > banner.score(law)) }

  @banners.map(banner => banner.votes_aye(law, word))
}

pub fn House.ayes(self, law: Word, word: Word) -> Int {
  claim result == @banners.count(banner => banner.score(word) > banner.score(law))

  @banners.count(banner => banner.votes_aye(law, word))
}

pub fn House.carries(self, law: Word, word: Word) -> Bool {
  claim result == (@banners.count(banner => banner.score(word) > banner.score(law)) >= 5)

  @ayes(law, word) >= majority
}

pub fn House.lovers(self, letter: u8) -> Int { @banners.count(banner => banner.worth(letter) > 0) }

pub fn House.loathers(self, letter: u8) -> Int {
  @banners.count(banner => banner.worth(letter) < 0)
}

// The house never carries a change and then carries its repeal.
pub proof fn no_instant_repeal(house: House, law: Word, word: Word) {
  claim not (house.carries(law, word) and house.carries(word, law))
}
