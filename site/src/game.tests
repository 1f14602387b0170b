// Plays the page beside the plain game in model.tests, and compares them after every move.
import random
import test_tabs { BrowserTab, css, open_tab, wait }
import ./model { Model, neighbors, second_session }
import ./steps {
  add, allowance, call_vote, chosen, detail, headline, law, plan, put_plan, strike_after,
}

with test_tabs

type Move =
  | any_word
  | losing_word
  | best_word
  | hint
  | take_back
  | retreat
  | start_again
  | reload
  | plan_any
  | plan_carried
  | plan_by_hint
  | strike
  | put_plan

const without_a_plan: List<Move> = [
  :any_word, :losing_word, :best_word, :hint, :take_back, :retreat, :start_again, :reload,
]

// Makes the move in both the page and the model, if the model says that it can be made. It doesn't
// wait for the riders, unless it puts the plan.
fn make(move: Move, tab: BrowserTab, edit plain: Model, edit rng: random.Rng) {
  match move {
    :any_word | :losing_word if not plain.is_over() => {
      var offered = neighbors(plain.law()).filter(word => tab.is_enabled(word))
      if move == :losing_word { offered.retain(word => plain.ayes(plain.law(), word) < 5) }
      word = rng.choice(offered) else return
      call_vote(tab, word)
      plain.put(word)
    }
    :best_word => {
      word = rng.choice(plain.best_words()) else return
      call_vote(tab, word)
      plain.put(word)
    }
    :hint if not plain.best_words().is_empty() => {
      tab.click("Hint")
      word = chosen(tab)
      expect plain.best_words().has(word)
      tab.click("Call the vote")
      plain.was_helped = true
      plain.put(word)
    }
    :take_back if not plain.proposals.is_empty() => {
      tab.click("Take back")
      plain.take_back()
    }
    :retreat if not plain.is_over() and not plain.is_in_reach() => {
      before = plain.proposals.size
      while not plain.is_in_reach() { plain.take_back() }
      tab.click("Take back {before - plain.proposals.size}")
    }
    :start_again
        if plain.was_helped or not plain.proposals.is_empty() or not plain.plan.is_empty() => {
      tab.click("Start again")
      plain.start_again()
    }
    :reload => tab.reload()
    :plan_any | :plan_carried if not plain.is_over() => {
      tab.click("Plan")
      var offered = plain.plannable()
      expect tab.texts(css(".offer:enabled .word")).sorted() == offered
      last = plain.plan.last() else plain.law()
      if move == :plan_carried { offered.retain(word => plain.ayes(last, word) >= 5) }
      if rng.choice(offered) is some(word) {
        add(tab, word)
        plain.plan.push(word)
      }

      tab.click("Plan")
    }
    :plan_by_hint if not plain.is_over() => {
      tab.click("Plan")
      plan_by_hint(tab, edit plain)
      tab.click("Plan")
    }
    :strike if not plain.plan.is_empty() => {
      plain.plan.truncate(rng.below(plain.plan.size + 1))
      strike_after(tab, plain.plan.last() else plain.law())
    }
    :put_plan if not plain.plan.is_empty() => {
      put_plan(tab)
      plain.put_plan()
    }
    else => {}
  }
}

fn plan_by_hint(tab: BrowserTab, edit plain: Model) {
  useful = if plain.plan.is_empty() { plain.best_words() } else { plain.plannable() }
  expect tab.is_disabled("Hint") == useful.is_empty()
  if useful.is_empty() { return }
  tab.click("Hint")
  plain.was_helped = true
  (word, best) = (chosen(tab), plain.best_words_to_plan())
  expect if best.is_empty() { word == "" } else { best.has(word) }
  expect headline(tab).strip_suffix(" would be defeated.") == plain.first_loser()
  if best.is_empty() { return }
  tab.click(word)
  plain.plan.push(word)
}

fn expect_to_agree(tab: BrowserTab, plain: Model) {
  expect law(tab) == plain.law() and plan(tab) == plain.plan.join(" ")
  expect allowance(tab).cut(' ').0 == "{plain.motions_left()}"
  expect tab.texts(css(".offer .word")).sorted()
    == if plain.is_over() { [] } else { neighbors(plain.law()) }
  expect tab.texts(css(".offer[disabled] .word")).all(word => plain.ayes(plain.law(), word) < 5)
  expect tab.is_disabled("Hint") == plain.best_words().is_empty()
  expect tab.is_disabled("Take back") == plain.proposals.is_empty()
  expect tab.is_visible("Why not just ask for {plain.goal}?") == plain.proposals.is_empty()
  expect detail(tab).contains("out of reach") == (not plain.is_over() and not plain.is_in_reach())
  expect tab.texts(css(".awards li:not(.missed) b")) == plain.seals()
  tab.click("Sessions")
  expect tab.count(css(".bill .earned")) == plain.most_seals
  tab.click("Close")
}

// What the player does after a move. Only `patience` lets the riders arrive.
type Sequel = patience | reload_at_once | reload_late | leave_and_return | turn_to_another_session

fn follow_with(sequel: Sequel, tab: BrowserTab) {
  match sequel {
    :patience => wait(2s)
    :reload_at_once => tab.reload()
    :reload_late => {
      wait(field.division_time - 10ms)
      tab.reload()
    }
    :leave_and_return => {
      address = tab.address()
      tab.visit("/?session=3")
      tab.visit(address)
    }
    :turn_to_another_session => {
      tab.click("Sessions")
      tab.click(css(".bill:last-child"))
      tab.back()
    }
  }
}

// Plays the second session, and returns the model as it ends up.
fn play_beside_model(moves: [Move], sequel: Sequel = :patience) -> Model {
  tab = open_tab("/?session=2")
  var plain = second_session()
  var rng = random.new(1)
  for move in moves {
    make(move, tab, edit plain, edit rng)
    saved = tab.stored(:local, "session-2")
    follow_with(sequel, tab)
    expect_to_agree(tab, plain)

    // All that a move changes is saved by the press itself.
    expect tab.stored(:local, "session-2") == saved
  }

  plain
}

test "the page agrees with a plain model through each kind of win" {
  (is_swift, is_unaided) = (each(true, false), each(true, false))
  var moves: List<Move> = [:best_word, if is_unaided { :best_word } else { :hint }, :reload]
  if not is_swift { moves.insert(0, :losing_word) }
  plain = play_beside_model(moves + [:best_word])
  expect plain.seals().size == 1 + Int(is_swift) + Int(is_unaided)
}

test "the page agrees with a plain model through a loss, and back to a win" {
  plain = play_beside_model(
    List.filled(6, Move.losing_word) + [:take_back, :retreat, :hint, :hint, :hint]
  )
  expect plain.law() == "GOLD" and plain.motions_left() == 0
}

test "each kind of move counts, however soon the player leaves" {
  set_time_limit(180s)
  to_a_loss = List.filled(6, Move.losing_word)
  plain = play_beside_model(
    to_a_loss + [:take_back, :retreat, :hint, :start_again, :best_word, :best_word, :best_word],
    sequel: each(Sequel.all.filter(sequel => sequel != :patience)),
  )
  expect plain.most_seals == 3
}

test "the page agrees with a plain model through random play" {
  set_time_limit(180s)
  var rng = random.new(2)
  choices: List<Move> = [:any_word, :any_word, :best_word, :best_word, :best_word] + without_a_plan
  plain = play_beside_model(List.filled_by(100, _ => choices[rng.below(choices.size)]))
  expect plain.most_seals > 0
}

test "each change to the plan is saved, however soon the player leaves" {
  set_time_limit(180s)
  plain = play_beside_model(
    [:plan_carried, :plan_carried, :plan_carried, :strike, :plan_any, :losing_word, :take_back],
    sequel: each(:reload_at_once, :turn_to_another_session),
  )
  expect not plain.plan.is_empty()
}

test "the page agrees with a plain model through random planning" {
  set_time_limit(180s)
  var rng = random.new(3)
  choices: List<Move> = List.filled(6, Move.plan_carried) + [:put_plan, :take_back] + Move.all
  _ = play_beside_model(List.filled_by(80, _ => choices[rng.below(choices.size)]))
}

test "the page agrees with a plain model when hints are planned in a game that's under way" {
  set_time_limit(180s)
  plain = play_beside_model(
    [:losing_word, :plan_by_hint, :best_word, :plan_by_hint, :plan_any, :plan_by_hint, :start_again]
      + List.filled(4, Move.plan_by_hint)
      + [:put_plan],
    sequel: each(:patience, :reload_at_once),
  )
  expect plain.seals() == ["Enacted", "Swift"]
}
