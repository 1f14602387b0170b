import ./docket
import ./fixtures { lead_to_gold }
import ./model { Model }

fn listed(text: Str) -> List<Word> { text.words().list().map(word => Word(word)) }

fn planned(wanted: Str, proposals: Str = "") -> Plan {
  var sitting = Sitting(lead_to_gold())
  for word in listed(proposals) { expect sitting.propose(word) }
  Plan(sitting, listed(wanted))
}

test "a plan is cut just before its first word that can't be added" {
  (wanted, kept) = each(
    ("", ""),
    ("HEAD HEAT", "HEAD HEAT"),
    ("GOLD LOAD", ""),
    ("LOAD LXAD ROAD", "LOAD"),
    ("LOAD LEAD ROAD", "LOAD"),
    ("LOAD ROAD TOAD LOAD GOAD", "LOAD ROAD TOAD"),
    ("LOAD GOAD GOLD MOLD", "LOAD GOAD GOLD"),
    ("LOAD ROAD TOAD GOAD GOAL GOAT", "LOAD ROAD TOAD GOAD GOAL"),
  )
  expect planned(wanted).chain == listed(kept)
}

test "a defeated step can't be planned, though its word can be reached another way" {
  expect not planned("", proposals: "HEAD").can_add("HEAD")
  expect planned("READ", proposals: "HEAD").can_add("HEAD")
}

test "an earlier law can be planned, but not the present one" {
  plan = planned("LEAD", proposals: "LOAD")
  expect plan.chain == ["LEAD"] and not plan.can_add("LOAD")
}

test "nothing can be planned once a sitting is won or lost" {
  expect planned("MOLD", proposals: "LOAD GOAD GOLD").chain == []
  expect planned("GOLD", proposals: "HEAD HEAD HEAD LOAD GOAD").chain == []
}

test "a plan that can't grow says why, and the goal comes before the motions" {
  expect planned("LOAD").obstacle() is none
  expect planned("LOAD ROAD TOAD GOAD GOLD").obstacle() == :at_goal
  expect planned("LOAD ROAD TOAD GOAD GOAL").obstacle() == :full
  expect Plan(Sitting(docket.session_for(5)), listed("DATE DATA")).obstacle() == :dead_end
}

test "striking keeps the word that was pressed, and those before it" {
  (word, kept) =
    each(("LEAD", ""), ("LOAD", "LOAD"), ("GOAD", "LOAD ROAD GOAD"), ("HEAD", "LOAD ROAD GOAD"))
  var plan = planned("LOAD ROAD GOAD")
  plan.strike_after(word)
  expect plan.chain == listed(kept)
}

fn advice(number: docket.Number, wanted: Str) -> Word? {
  plan = Plan(Sitting(docket.session_for(number)), listed(wanted))
  expect plan.chain == listed(wanted)
  plan.best_word()
}

test "advice goes on from the plan's last word, unless an earlier step would be defeated" {
  expect advice(1, "CORK COOK") == "COOP"
  expect not docket.session_for(1).house.carries("WORK", "PORK") and advice(1, "PORK") is none
}

test "there's no advice at the goal, or in a dead end" {
  expect advice(2, "LOAD GOAD GOLD") is none and advice(5, "HAVE") is none
}

test "advice counts the motions that the plan leaves" {
  expect planned("LOAD", proposals: "HEAD HEAD").best_word() == "GOAD"
  expect planned("LOAD", proposals: "HEAD HEAD HEAD").best_word() is none
}

// Each planned step would carry. The shortest ways go back to CORD from LORD, to MILK from MILL,
// and by VOTE to DOTE from TOTE.
test "advice never leads back through the law or a planned word" {
  expect advice(4, "CORD WORD LORD") == "LARD"
  expect advice(3, "MILE MILL") is none
  expect advice(5, "DATE DOTE TOTE") is none
}

test "advice alone plans the session's own chain" {
  session = docket.session_for(each(1..=20))
  var plan = Plan(Sitting(session), [])
  while plan.best_word() is some(word) { expect plan.add(word) }
  expect plan.chain == session.chain[1..]
}

// Tries `plan` and every longer one that has up to `depth` more words, not counting those for which
// the whole plan would still carry.
fn expect_the_same_advice(plan: Plan, plain: Model, depth: Int) {
  best = plain.best_words_to_plan()
  expect if plan.best_word() is some(word) { best.has(word) } else { best.is_empty() }
  expect plan.first_defeat() == plain.first_loser()
  if depth == 0 { return }
  for word in plain.plannable() {
    longer = Model { ..plain, plan: plain.plan + [word] }
    left = if longer.first_loser() is none { depth } else { depth - 1 }
    expect_the_same_advice(Plan(plan.sitting, longer.plan), longer, left)
  }
}

test "advice agrees with a plain model, for every plan that would carry and many that wouldn't" {
  set_time_limit(120s)
  (number, proposals) = each((2, ""), (2, "DEAD LOAD"), (3, ""), (4, "CORD"))
  bill = docket.Bill.all[number - 1]
  var sitting = Sitting(docket.session_for(number))
  var plain = Model { start: bill.start, goal: bill.goal, banners: bill.banners }
  for word in listed(proposals) {
    expect sitting.propose(word)
    plain.put(word)
  }

  expect_the_same_advice(Plan(sitting, []), plain, 2)
}
