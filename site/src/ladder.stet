// Searches for chains of words.
import ./words { Word }

// The words that can be reached from a start, nearest first, each with a chain that leads to it.
pub type Reach { pub readonly chains: Map<Word, List<Word>> }

// Whether `chain` goes from `start` to `goal` by amendments that `allows` lets through.
pub spec fn is_chain(
  chain: [Word],
  start: Word,
  goal: Word,
  allows: fn(Word, Word) -> Bool,
) -> Bool {
  chain.size > 0
    and chain[0] == start
    and chain[chain.size - 1] == goal
    and every i in 1..chain.size { is_step(chain[i - 1], chain[i], allows) }
}

spec fn is_step(law: Word, word: Word, allows: fn(Word, Word) -> Bool) -> Bool {
  words.is_amendment(law, word) and allows(law, word)
}

// Whether `word` has been found, with a chain of no more than `size` words.
pub spec fn is_within(chains: Map<Word, List<Word>>, word: Word, size: Int) -> Bool {
  chains.get(word) is some(chain) and chain.size <= size
}

// Follows every amendment that `allows` lets through, breadth first.
pub fn explore(start: Word, allows: fn(Word, Word) -> Bool) -> Reach {
  require words.is_built_in(start)
  claim every _, chain in result.chains {
    every word in chain { words.is_built_in(word) }
  }

  claim every goal, chain in result.chains { is_chain(chain, start, goal, allows) }

  // Wherever there's a chain, it finds one that's at least as short.
  claim every goal: Word {
    every chain: List<Word> {
      if is_chain(chain, start, goal, allows) { is_within(result.chains, goal, chain.size) }
    }
  }

  claim terminates
  claim never panics

  // The map keeps its order, so it's the queue too. The words before `done` have been followed.
  var chains = Map<Word, List<Word>>(), done = 0
  chains[start] = [start]
  while done < chains.size {
    invariant 0 <= done <= chains.size and is_within(chains, start, 1)
    invariant every goal, found in chains { is_chain(found, start, goal, allows) }
    invariant is_nearest_first(chains, done)
    invariant are_followed(chains, done, allows)
    decreases words.all().size - done

    // There are only so many words to find.
    proof pigeonhole(chains.keys(), word => word, words.all())

    (law, chain) = (copy chains.key_at(done), copy chains.value_at(done))
    prove words.is_built_in(law)
    offered = words.amendments(law)
    for tried, word in offered {
      invariant done < chains.size and chains.key_at(done) == law and chains.value_at(done) == chain
      invariant is_within(chains, start, 1)
      invariant every goal, found in chains { is_chain(found, start, goal, allows) }
      invariant is_nearest_first(chains, done)
      invariant are_followed(chains, done, allows)
      invariant every other in offered[..tried] {
        if allows(law, other) { is_within(chains, other, chain.size + 1) }
      }

      if chains.has(word) or not allows(law, word) { continue }
      chains[word] = chain + [word]
    }

    done += 1
  }

  prove every goal: Word {
    every chain: List<Word> {
      if is_chain(chain, start, goal, allows) { is_within(chains, goal, chain.size) }
    }
  } by {
    misses_nothing(chains, chain, start, goal, allows)
  }

  Reach { chains }
}

// The chains are in order of size, and those that are still waiting differ by one word at most.
spec fn is_nearest_first(chains: Map<Word, List<Word>>, done: Int) -> Bool {
  every later in 0..chains.size {
    every earlier in 0..later {
      chains.value_at(earlier).size <= chains.value_at(later).size
        and (earlier < done or chains.value_at(later).size <= chains.value_at(earlier).size + 1)
    }
  }
}

// Each step from the first `done` words leads to a word that's found, at most one further away.
spec fn are_followed(
  chains: Map<Word, List<Word>>,
  done: Int,
  allows: fn(Word, Word) -> Bool,
) -> Bool {
  every i in 0..min(done, chains.size) {
    every word: Word {
      if is_step(chains.key_at(i), word, allows) {
        is_within(chains, word, chains.value_at(i).size + 1)
      }
    }
  }
}

// Once every word has been followed, no chain can get out of those found, or get ahead of them.
proof fn misses_nothing(
  chains: Map<Word, List<Word>>,
  chain: [Word],
  start: Word,
  goal: Word,
  allows: fn(Word, Word) -> Bool,
) {
  require is_within(chains, start, 1) and are_followed(chains, chains.size, allows)
  require is_chain(chain, start, goal, allows)
  claim is_within(chains, goal, chain.size)

  if chain.size > 1 {
    misses_nothing(chains, chain[..chain.size - 1], start, chain[chain.size - 2], allows)
  }
}

pub fn Reach.words(self) -> List<Word> { @chains.keys() }

// Returns a shortest chain, which has both the start and `goal` in it.
pub fn Reach.chain_to(self, goal: Word) -> List<Word>? { @chains.get(goal) }
