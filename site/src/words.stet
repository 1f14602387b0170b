// The built-in words, and which of them are one letter apart.

pub const word_size = 4
pub const alphabet = "ABCDEFGHIJKLMNOPQRSTUVWXYZ"

pub type Word = Text where it.size == word_size
pub type Place = Int where 0 <= it < word_size

const word_file: Str = embed "words.txt"
pub const all: List<Word> = word_file.words().list().map(text => Word(text))
const known = Set.of(all)

pub fn is_built_in(word: Word) -> Bool { known.has(word) }

// Whether `word` may be proposed while the law reads `law`.
pub fn is_amendment(law: Word, word: Word) -> Bool {
  is_built_in(word) and changed_place(law, word) is not none
}

// Returns where two words differ, or none unless that's in exactly one place.
pub fn changed_place(law: Word, word: Word) -> Place? {
  claim every place in 0..word_size {
    (result == place)
      == (every other in 0..word_size { (law[other] != word[other]) == (other == place) })
  }

  match (law[0] == word[0], law[1] == word[1], law[2] == word[2], law[3] == word[3]) {
    (false, true, true, true) => 0
    (true, false, true, true) => 1
    (true, true, false, true) => 2
    (true, true, true, false) => 3
    else => none
  }
}

// Returns the built-in words that differ from `law` only at `place`, in alphabetical order.
pub fn amendments_at(law: Word, place: Place) -> List<Word> {
  (before, after) = (law[..place], law[place + 1..])
  var found = List<Word>()
  for letter in alphabet.chars {
    word = Word("{before}{letter}{after}")
    if is_amendment(law, word) { found.push(word) }
  }

  found
}

pub fn amendments(law: Word) -> List<Word> {
  var found = List<Word>()
  for place in 0..word_size { found.append(amendments_at(law, place)) }
  found
}
