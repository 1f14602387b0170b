// The built-in words, and which of them are one letter apart.

pub const word_size = 4

pub type Word = Text where it.size == word_size
pub type Place = Int where 0 <= it < word_size

const word_file: Str = embed "words.txt"
const dictionary = Dictionary(word_file.words().list().map(text => Word(text)))

// The list is too long for a proof to read, so this type says what's true of it.
type Dictionary { listed: List<Word>, known: Set<Word> }
  claim every word: Word { @known.has(word) == @listed.has(word) }
  claim @listed.size > 0 and every word in @listed { is_in_capitals(word) }

fn Dictionary.new(listed: [Word]) -> Dictionary {
  require listed.size > 0 and listed.all(is_in_capitals)
  claim result.listed == listed

  Dictionary { listed, known: Set.of(listed) }
}

pub fn is_in_capitals(word: Word) -> Bool { word.bytes.all(letter => letter is 'A'..='Z') }

pub fn all() -> [Word] {
  claim result.size > 0 and every word in result { is_in_capitals(word) }

  dictionary.listed
}

pub fn is_built_in(word: Word) -> Bool {
  claim result == all().has(word)
  claim if result { is_in_capitals(word) }
  claim never panics
  claim terminates

  dictionary.known.has(word)
}

// Whether `word` may be proposed while the law reads `law`.
pub fn is_amendment(law: Word, word: Word) -> Bool {
  claim result
    == (is_built_in(word) and [0, 1, 2, 3].count(place => law[place] != word[place]) == 1)

  is_built_in(word) and changed_place(law, word) is not none
}

// Returns where two words differ, or none unless that's in exactly one place.
pub fn changed_place(law: Word, word: Word) -> Place? {
  claim every place in 0..word_size {
    (result == place)
      == (every other in 0..word_size { (law[other] != word[other]) == (other == place) })
  }

  match (law[0] == word[0], law[1] == word[1], law[2] == word[2], law[3] == word[3]) {
    (false, true, true, true) => 0
    (true, false, true, true) => 1
    (true, true, false, true) => 2
    (true, true, true, false) => 3
    else => none
  }
}

// Returns the built-in words that differ from `law` only at `place`, in alphabetical order.
pub fn amendments_at(law: Word, place: Place) -> List<Word> {
  require is_in_capitals(law)
  claim never panics
  claim every word: Word {
    result.has(word) == (is_amendment(law, word) and changed_place(law, word) == place)
  }

  (before, after) = (law[..place], law[place + 1..])
  var found = List<Word>()
  for letter in u8('A')..'Z' + 1 {
    invariant every word: Word {
      found.has(word)
        == (is_amendment(law, word) and changed_place(law, word) == place and word[place] < letter)
    }

    word = Word("{before}{Char(letter)}{after}")
    if is_amendment(law, word) { found.push(word) }
  }

  found
}

pub fn amendments(law: Word) -> List<Word> {
  claim every word: Word { result.has(word) == is_amendment(law, word) }

  var found = List<Word>()
  for place in 0..word_size { found.append(amendments_at(law, place)) }
  found
}
