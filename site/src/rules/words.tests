test "a word scores its apples, and two more for each letter after the fourth" {
  expect score("") == 0
  expect score("tea") == 3
  expect score("jazz") == 16
  expect score("apple") == 7 + 2
  expect score("windfall") == 13 + 8
}

test "every letter has its points" {
  points = "abcdefghijklmnopqrstuvwxyz".bytes.map(letter => variety_of(letter).points)
  expect points == [1, 2, 2, 2, 1, 3, 2, 2, 1, 5, 3, 1, 2, 1, 1, 2, 5, 1, 1, 1, 1, 3, 3, 5, 3, 5]
}

test "a letter can't be used more often than it's there" {
  expect can_spell("apple", "lpaxep".bytes)
  expect not can_spell("apple", "leapt".bytes)
  expect not can_spell("tea", "".bytes)
}

test "the best word is the dearest, which may not be the longest" {
  words: List<Text> = ["tear", "axe", "rate", "jazz"]
  expect best_word(words, "raxte".bytes) == "axe"
  expect best_word(words, "rate".bytes) == "tear"
  expect best_word(words, "jaz".bytes) == ""
}
