test "the chain that's found is a shortest one" {
  reach = explore("COLD", (_, _) => true)
  expect reach.chain_to("WARM")?.size == 5
  expect reach.chain_to("COLD") == some(["COLD"])
  expect reach.chain_to("UGLY") is none
}

test "a chain goes round a word that isn't allowed" {
  reach = explore("WORK", (_, word) => word is "WORM" | "FORM" | "FORT")
  expect reach.chain_to("FORT") == some(["WORK", "WORM", "FORM", "FORT"])
  expect reach.words() == ["WORK", "WORM", "FORM", "FORT"]
}
