// A session is one puzzle: a house, a law, a goal and a number of motions.
import ./decorum
import ./house { House }
import ./ladder
import ./words { Word }

// A Session can only come from `Session.of`, so its claims cover each one that the page shows.
pub type Session {
  pub readonly house: House,
  pub readonly start: Word,
  pub readonly goal: Word,
  pub readonly allotted: Int,
  pub readonly chain: List<Word>,
}
  claim words.is_built_in(@start)
  // There's a winning chain within the allotted motions.
  claim is_winning_chain(@house, @chain, @start, @goal) and @chain.size - 1 <= @allotted
  // No chain is shorter.
  claim is_shortest_chain(@house, @chain, @start, @goal)
  // Each of its steps has a different majority.
  claim majorities_differ(@house, @chain)
  // The direct jump would lose, and indeed nobody wants it.
  claim not @house.carries(@start, @goal)
  claim every banner in @house.banners { banner.score(@goal) < banner.score(@start) }
  // No banner spells a refused word.
  claim every banner in @house.banners { not decorum.is_refused(banner) }

// Allots `spare` motions more than the shortest chain needs. Returns none if there's no chain, if
// the one that's found uses a majority twice, if any rider likes the goal as well as the start, or
// if a banner is refused.
pub fn Session.of(house: House, start: Word, goal: Word, spare: u8) -> Session? {
  claim if result is some(session) {
    session.house == house
      and session.start == start
      and session.goal == goal
      and session.allotted == session.chain.size - 1 + spare
  }

  if house.banners.any(decorum.is_refused) { return none }
  if house.banners.any(banner => banner.score(goal) >= banner.score(start)) { return none }
  chain = try shortest_chain(house, start, goal)
  if repeats_a_majority(house, chain) { return none }
  Session { house, start, goal, allotted: chain.size - 1 + spare, chain }
}

pub fn Session.fewest_motions(self) -> Int { @chain.size - 1 }

// No two of the chain's steps get the same votes.
spec fn majorities_differ(house: House, chain: [Word]) -> Bool {
  every later in 1..chain.size {
    every earlier in 1..later {
      house.votes(chain[earlier - 1], chain[earlier]) != house.votes(chain[later - 1], chain[later])
    }
  }
}

fn repeats_a_majority(house: House, chain: [Word]) -> Bool {
  claim result == not majorities_differ(house, chain)

  var seen = List<List<Bool>>()
  for step in 1..chain.size {
    invariant seen.size == step - 1 and every earlier in 1..step {
      seen[earlier - 1] == house.votes(chain[earlier - 1], chain[earlier])
    }

    votes = house.votes(chain[step - 1], chain[step])
    if seen.has(votes) { return true }
    seen.push(votes)
  }

  false
}

// The laws that the house could be led to from `law`.
pub fn reach(house: House, law: Word) -> ladder.Reach {
  ladder.explore(law, (from, to) => house.carries(from, to))
}

pub fn shortest_chain(house: House, law: Word, goal: Word) -> List<Word>? {
  claim if result is some(chain) { is_shortest_chain(house, chain, law, goal) }
  claim if result is none {
    every chain: List<Word> { not is_winning_chain(house, chain, law, goal) }
  }

  reach(house, law).chain_to(goal)
}

pub spec fn is_shortest_chain(house: House, chain: [Word], start: Word, goal: Word) -> Bool {
  is_winning_chain(house, chain, start, goal) and every other: List<Word> {
    if is_winning_chain(house, other, start, goal) { chain.size <= other.size }
  }
}

pub fn is_winning_chain(house: House, chain: [Word], start: Word, goal: Word) -> Bool {
  claim result
    == (chain.size > 0
      and chain[0] == start
      and chain[chain.size - 1] == goal
      and every i in 1..chain.size {
        words.is_amendment(chain[i - 1], chain[i]) and house.carries(chain[i - 1], chain[i])
      })

  for i in 1..chain.size {
    if not words.is_amendment(chain[i - 1], chain[i]) { return false }
    if not house.carries(chain[i - 1], chain[i]) { return false }
  }

  chain.first() == start and chain.last() == goal
}

// A winning chain can be left at any word, for a way from there that's no longer.
pub proof fn splice(house: House, chain: [Word], at: Int, rest: [Word], start: Word, goal: Word) {
  require is_winning_chain(house, chain, start, goal) and 0 <= at < chain.size
  require is_winning_chain(house, rest, chain[at], goal) and at + rest.size <= chain.size
  claim is_winning_chain(house, chain[..at] + rest, start, goal)
}

// A chain that came back to a word could be made shorter.
pub proof fn no_word_twice(house: House, chain: [Word], start: Word, goal: Word) {
  claim if is_shortest_chain(house, chain, start, goal) { chain.all_distinct(word => word) }

  if not is_shortest_chain(house, chain, start, goal) { return }
  prove every later in 0..chain.size {
    every earlier in 0..later { chain[earlier] != chain[later] }
  } by {
    splice(house, chain, earlier, chain[later..], start, goal)
  }
}
