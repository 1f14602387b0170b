import codec
import sha256

// Snap sessions are drawn from the list. Swapping one word for another may alter only a few of
// them, and none that's in pinned_sessions.txt.
test "the list is the one that snap sessions have been made from" {
  expect all().size == 1842
  expect codec.hex(sha256.sha256(all().join(" ")))
    == "ef3f397a80be1383c84e8e277a7813208ec726598102fc85a411d60f7be06c01"
}

test "the list is in order, in capitals, and has no word twice" {
  expect all() == all().sorted() and dictionary.known.size == all().size
  expect all().all(word => word.bytes.all(letter => letter is 'A'..='Z'))
}

expect is_amendment("WORK", "CORK")
expect not is_amendment("WORK", "WORK")
expect not is_amendment("WORK", "CORD")
expect not is_amendment("WORK", "ZORK")

expect amendments_at("WORK", 0) == ["CORK", "FORK", "PORK"]
expect amendments_at("WORK", 1) == []
expect amendments_at("PLAY", 2) == ["PLOY"]
expect amendments_at("PLAY", 3) == ["PLAN"]

test "a word's amendments are all of the listed words that are one letter away" {
  for law in all() {
    nearby = all().filter(word => [0, 1, 2, 3].count(place => word[place] != law[place]) == 1)
    expect amendments(law).sorted() == nearby
  }
}
