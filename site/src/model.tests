// A slow, plain game that's written from README.md. It shares only the word list with the real one.
import ./words

pub data Model {
  start: Text,
  goal: Text,
  banners: Text,
  proposals: List<Text> = [],
  was_helped: Bool = false,
  most_seals: Int = 0,
  plan: List<Text> = [],
  // Each is a law and the word that failed to replace it, or none for a motion that carried.
  defeats: List<(Text, Text)?> = [],
}

pub fn second_session() -> Model {
  Model {
    start: "LEAD",
    goal: "GOLD",
    banners: "LMOKGD RPAEGD BSDLAO NAGRSD XDGAYO YLOFGS DAMOEL WULAOY ADTOLE",
  }
}

pub fn neighbors(law: Str) -> List<Text> {
  words.all()
    .filter(word => [0, 1, 2, 3].count(i => word[i] != law[i]) == 1)
    .map(word => Text(word))
}

fn score(banner: Str, word: Str) -> Int {
  var total = 0
  for i, worth in [3, 2, 1, -1, -2, -3] {
    total += worth * word.bytes.count(letter => letter == banner[i])
  }

  total
}

pub fn Model.ayes(self, law: Str, word: Str) -> Int {
  @banners.words().list().count(banner => score(banner, word) > score(banner, law))
}

pub fn Model.law(self) -> Text {
  var law = copy @start
  for word in @proposals {
    if @ayes(law, word) >= 5 { law = word }
  }

  law
}

// Tries every run of up to `motions` motions.
fn Model.can_win(self, law: Str, motions: Int) -> Bool {
  law == @goal
    or (motions > 0
      and neighbors(law).any(word => @ayes(law, word) >= 5 and @can_win(word, motions - 1)))
}

pub fn Model.distance(self, law: Str) -> Int {
  var motions = 0
  while not @can_win(law, motions) { motions += 1 }
  motions
}

pub fn Model.motions_left(self) -> Int { @distance(@start) + 3 - @proposals.size }
pub fn Model.is_over(self) -> Bool { @law() == @goal or @motions_left() == 0 }
pub fn Model.is_in_reach(self) -> Bool { @can_win(@law(), @motions_left()) }

pub fn Model.seals(self) -> List<Text> {
  if @law() != @goal { return [] }
  var seals: List<Text> = ["Enacted"]
  if @proposals.size == @distance(@start) { seals.push("Swift") }
  if not @was_helped { seals.push("Unaided") }
  seals
}

pub fn Model.put(edit self, word: Str) {
  is_carried = @ayes(@law(), word) >= 5
  @defeats.push(if is_carried { none } else { (@law(), Text(word)) })
  @proposals.push(word)
  @most_seals = max(@most_seals, @seals().size)
  while is_carried and not @plan.is_empty() {
    if @plan.remove(0) == word { break }
  }

  @cut_plan()
}

pub fn Model.take_back(edit self) {
  word = @proposals.pop() else return
  was_carried = @defeats.remove(@proposals.size) is none
  @was_helped = true
  if was_carried and not @plan.is_empty() { @plan.insert(0, word) }
  @cut_plan()
}

pub fn Model.start_again(edit self) {
  (@proposals, @defeats, @plan, @was_helped) = ([], [], [], false)
}

// The words that can be added to the plan.
pub fn Model.plannable(self) -> List<Text> {
  chain = [@law()] + @plan
  last = chain[chain.size - 1]
  if chain.has(@goal) or @plan.size >= @motions_left() { return [] }
  neighbors(last).filter(word => not chain.has(word) and not @defeats.has(some((last, word))))
}

fn Model.cut_plan(edit self) {
  for word in replace(edit @plan, []) {
    if not @plannable().has(word) { break }
    @plan.push(word)
  }
}

pub fn Model.put_plan(edit self) {
  for word in copy @plan {
    @put(word)
    if @law() != word or not @is_in_reach() { break }
  }
}

// The words that begin a shortest win, if there are enough motions left for one.
pub fn Model.best_words(self) -> List<Text> {
  if @is_over() or not @is_in_reach() { return [] }
  law = @law()
  neighbors(law).filter(word => @ayes(law, word) >= 5 and @can_win(word, @distance(law) - 1))
}

// Whether up to `motions` more words can be planned that all carry, and that end at the goal.
fn Model.can_finish_plan(self, motions: Int) -> Bool {
  @plan.last() == @goal or (motions > 0 and not @words_to_finish_in(motions).is_empty())
}

fn Model.words_to_finish_in(self, motions: Int) -> List<Text> {
  last = @plan.last() else @law()
  @plannable().filter(word => {
    @ayes(last, word) >= 5 and Model { ..self, plan: @plan + [word] }.can_finish_plan(motions - 1)
  })
}

// The first planned word that would be defeated.
pub fn Model.first_loser(self) -> Text? {
  var law = @law()
  for word in @plan {
    if @ayes(law, word) < 5 { return word }
    law = word
  }

  none
}

// The words that Hint may weigh while planning.
pub fn Model.best_words_to_plan(self) -> List<Text> {
  if @first_loser() is not none { return [] }
  for motions in 1..=@motions_left() - @plan.size {
    found = @words_to_finish_in(motions)
    if not found.is_empty() { return found }
  }

  []
}
