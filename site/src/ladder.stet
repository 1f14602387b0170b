// Searches for chains of words. Nothing here is proved, so a session checks the chain it's given.
import ./words { Word }

// The words that can be reached from a start, nearest first, each with the word before it.
pub type Reach { previous: Map<Word, Word?> }

// Follows every amendment that `allows` lets through, breadth first.
pub fn explore(start: Word, allows: fn(Word, Word) -> Bool) -> Reach {
  var previous = Map<Word, Word?>(), waiting = Deque<Word>()
  previous[start] = none
  waiting.push_back(start)
  while waiting.pop_front() is some(law) {
    for word in words.amendments(law) {
      if previous.has(word) or not allows(law, word) { continue }
      previous[word] = law
      waiting.push_back(word)
    }
  }

  Reach { previous }
}

pub fn Reach.words(self) -> List<Word> { @previous.keys() }

// Returns a shortest chain, which has both the start and `goal` in it.
pub fn Reach.chain_to(self, goal: Word) -> List<Word>? {
  var chain: List<Word> = [goal]
  loop {
    before = try @previous.get(chain[0])
    chain.insert(0, before else return chain)
  }
}
