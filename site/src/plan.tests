import ./fixtures { lead_to_gold }

fn listed(text: Str) -> List<Word> { text.words().list().map(word => Word(word)) }

fn planned(wanted: Str, proposals: Str = "") -> Plan {
  var sitting = Sitting(lead_to_gold())
  for word in listed(proposals) { expect sitting.propose(word) }
  Plan(sitting, listed(wanted))
}

test "a plan is cut just before its first word that can't be added" {
  (wanted, kept) = each(
    ("", ""),
    ("HEAD HEAT", "HEAD HEAT"),
    ("GOLD LOAD", ""),
    ("LOAD LXAD ROAD", "LOAD"),
    ("LOAD LEAD ROAD", "LOAD"),
    ("LOAD ROAD TOAD LOAD GOAD", "LOAD ROAD TOAD"),
    ("LOAD GOAD GOLD MOLD", "LOAD GOAD GOLD"),
    ("LOAD ROAD TOAD GOAD GOAL GOAT", "LOAD ROAD TOAD GOAD GOAL"),
  )
  expect planned(wanted).chain == listed(kept)
}

test "a defeated step can't be planned, though its word can be reached another way" {
  expect not planned("", proposals: "HEAD").can_add("HEAD")
  expect planned("READ", proposals: "HEAD").can_add("HEAD")
}

test "an earlier law can be planned, but not the present one" {
  plan = planned("LEAD", proposals: "LOAD")
  expect plan.chain == ["LEAD"] and not plan.can_add("LOAD")
}

test "nothing can be planned once a sitting is won or lost" {
  expect planned("MOLD", proposals: "LOAD GOAD GOLD").chain == []
  expect planned("GOLD", proposals: "HEAD HEAD HEAD LOAD GOAD").chain == []
}

test "striking keeps the word that was pressed, and those before it" {
  (word, kept) =
    each(("LEAD", ""), ("LOAD", "LOAD"), ("GOAD", "LOAD ROAD GOAD"), ("HEAD", "LOAD ROAD GOAD"))
  var plan = planned("LOAD ROAD GOAD")
  plan.strike_after(word)
  expect plan.chain == listed(kept)
}
