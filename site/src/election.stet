// Makes up new sessions. It picks a chain of words, and then alters the banners at random until the
// house would follow that chain to a word that nobody wants. `Session.of` has the last say.
//
// A seed has to keep its session when Stet is upgraded. So this draws only with `below` and
// `float`, whose results `random` promises not to change. It makes no such promise for `choice` or
// `chance`.
import random { Rng }
import ./house { Banner, House, banner_size, majority, rider_count }
import ./ladder
import ./session { Session }
import ./words { Word }

// Most chains get their house within half as many alterations, and some never would.
const max_alterations = 3000

// A banner nearly always has its six different letters within a dozen draws.
const max_draws = 200

// The same seed always gives the same session. Returns none if every attempt comes to nothing.
pub fn snap_session(seed: Int, spare: u8, max_attempts: Int) -> Session? {
  claim if result is some(session) { session.allotted == session.chain.size - 1 + spare }
  claim terminates
  claim never panics

  var rng = random.new(seed)
  for _ in 0..max_attempts {
    chain = random_chain(edit rng) else continue
    elected = elect(edit rng, chain) else continue
    return Session.of(elected, chain[0], chain[chain.size - 1], spare) else continue
  }

  none
}

// Returns a shortest chain of four to six steps, if the word that it starts from has one.
fn random_chain(edit rng: Rng) -> List<Word>? {
  claim if result is some(chain) {
    5 <= chain.size <= 7 and every word in chain { words.is_built_in(word) }
  }

  start = try pick(edit rng, words.all().filter(makes_a_good_law))
  reach = ladder.explore(start, (_, _) => true)
  steps = 4 + rng.below(3)
  chains = reach.words().filter(makes_a_good_law).filter_map(goal => reach.chain_to(goal))
  pick(edit rng, chains.filter(chain => chain.size == steps + 1))
}

fn pick<T: Copy>(edit rng: Rng, items: [T]) -> T? {
  if items.is_empty() { none } else { items[rng.below(items.size)] }
}

// A plural will do along the way, but it's a dull thing to campaign for.
fn makes_a_good_law(word: Word) -> Bool { not word.ends_with("S") }

// Climbs toward a house that suits `chain`. An alteration that does no harm is kept too, which
// gets the search across level ground.
pub fn elect(edit rng: Rng, chain: [Word]) -> House? {
  require chain.size > 0
  claim never panics

  var banners = List<Banner>()
  for _ in 0..rider_count { banners.push(try random_banner(edit rng)) }
  var best = House { banners }
  var least = shortfall(best, chain)
  for _ in 0..max_alterations {
    var altered = copy best
    letter = random_letter(edit rng, if rng.float() < 0.6 { chain } else { words.all() })
    altered.banners[rng.below(rider_count)].sew(rng.below(banner_size), letter)
    missing = shortfall(altered, chain)
    if missing == 0 { return altered }
    if missing <= least { (best, least) = (altered, missing) }
  }

  none
}

// Adds the votes that the chain's steps lack to the points by which riders like its goal too well.
fn shortfall(candidate: House, chain: [Word]) -> Int {
  (start, goal) = (chain[0], chain[chain.size - 1])
  var total = candidate.banners.sum(banner => max(0, banner.score(goal) - banner.score(start) + 1))
  for i in 1..chain.size {
    invariant 0 <= total <= 225 + majority * i

    total += max(0, majority - candidate.ayes(chain[i - 1], chain[i]))
  }

  total
}

fn random_banner(edit rng: Rng) -> Banner? {
  var letters = ""
  for _ in 0..max_draws {
    invariant letters.size < banner_size and letters.bytes.all_distinct(letter => letter)

    letter = random_letter(edit rng, words.all())
    if not letters.has(letter) { letters.push(letter) }
    if letters.size == banner_size { return Banner(letters) }
  }

  none
}

// Drawing from words makes common letters common on banners too.
fn random_letter(edit rng: Rng, source: [Word]) -> u8 {
  claim if every word in source { words.is_in_capitals(word) } { result is 'A'..='Z' }

  source[rng.below(source.size)][rng.below(words.word_size)]
}
