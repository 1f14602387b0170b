// A session is one puzzle: a house, a law, a goal and a number of motions.
import ./house { House }
import ./ladder
import ./words { Word }

// A Session can only come from `Session.of`, so its claims cover each one that the page shows.
pub type Session {
  pub readonly house: House,
  pub readonly start: Word,
  pub readonly goal: Word,
  pub readonly allotted: Int,
  pub readonly chain: List<Word>,
}
  // There's a winning chain within the allotted motions.
  claim is_winning_chain(@house, @chain, @start, @goal) and @chain.size - 1 <= @allotted
  // The direct jump would lose, and indeed nobody wants it.
  claim not @house.carries(@start, @goal)
  claim every banner in @house.banners { banner.score(@goal) < banner.score(@start) }

// Allots `spare` motions more than the shortest chain needs. Returns none if there's no chain, or
// if any rider likes the goal as well as the start.
pub fn Session.of(house: House, start: Word, goal: Word, spare: u8) -> Session? {
  if house.banners.any(banner => banner.score(goal) >= banner.score(start)) { return none }
  chain = try shortest_chain(house, start, goal)
  if not is_winning_chain(house, chain, start, goal) { return none }
  Session { house, start, goal, allotted: chain.size - 1 + spare, chain }
}

pub fn Session.fewest_motions(self) -> Int { @chain.size - 1 }

// The laws that the house could be led to from `law`.
pub fn reach(house: House, law: Word) -> ladder.Reach {
  ladder.explore(law, (from, to) => house.carries(from, to))
}

pub fn shortest_chain(house: House, law: Word, goal: Word) -> List<Word>? {
  reach(house, law).chain_to(goal)
}

pub fn is_winning_chain(house: House, chain: [Word], start: Word, goal: Word) -> Bool {
  claim if result {
    chain.size > 0 and chain[0] == start and chain[chain.size - 1] == goal
  }

  claim if result {
    every i in 1..chain.size {
      words.is_amendment(chain[i - 1], chain[i]) and house.carries(chain[i - 1], chain[i])
    }
  }

  for i in 1..chain.size {
    if not words.is_amendment(chain[i - 1], chain[i]) { return false }
    if not house.carries(chain[i - 1], chain[i]) { return false }
  }

  chain.first() == start and chain.last() == goal
}
