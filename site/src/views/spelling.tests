import test_tabs { BrowserTab, css, role }
import ../helpers { apple, letters, open_rows, open_saved, open_spelling, play_word, verdict }
import ../rules/helpers as lawns { along_the_hedge, level, rows }

with test_tabs

fn advice_on(tab: BrowserTab, word: Str) -> Text {
  tab.type("Your word", word)
  verdict(tab)
}

test "the neighbor takes the side it likes, and the player is left the other" {
  tab = open_spelling()
  expect tab.is_visible("Pip took the shady side, so the sunny side is yours.")
  expect letters(tab, ".rack") == "ACDHORR"
  expect tab.count(css(".gate.shady .face")) == 1 and tab.texts(css(".gate.sunny")) == ["You"]
  expect tab.is_focused("Your word")
}

test "a word that can't be played says why, and Enter doesn't play it" {
  tab = open_spelling()
  expect advice_on(tab, "quiz") == "There's no Q on your side."
  expect advice_on(tab, "door") == "There's only 1 of the letter O on your side."
  expect advice_on(tab, "or") == "A word needs at least 3 letters."
  expect advice_on(tab, "c@r") == "Use only the letters A to Z."
  expect advice_on(tab, "drach") == "That isn't in the word list."
  tab.press("enter")
  expect tab.is_disabled("Play word")

  expect advice_on(tab, "Card") == "CARD scores 6."
  expect advice_on(tab, "chord") == "CHORD scores 10, including 2 for its length."
  tab.press("enter")
  expect tab.is_visible("Pip wins the round by 2")
}

test "the shortest and longest words are played, and so is one that no neighbor knows" {
  (word, points) = each(("tin", "+3"), ("strained", "+17"), ("sestina", "+13"))
  tab = open_saved(:pip, rows("strains", "edoubly"), :spelling(along_the_hedge, :sunny), [])
  expect advice_on(tab, "industrys") == "A word can have 8 letters at most."
  play_word(tab, word)
  expect letters(tab, ".yours") == word.upper_ascii()
  expect tab.texts(css(".yours .played strong")) == [points]
}

test "JAG and JAGS are accepted" {
  tab = open_saved(:pip, rows("jagsoir", "quizeat"), :spelling(level, :sunny), [])
  expect advice_on(tab, "jag") == "JAG scores 8."
  play_word(tab, "jags")
  expect tab.texts(css(".yours .played strong")) == ["+9"]
}

test "apples are picked on the lawn or in the rack, but not from over the fence" {
  tab = open_spelling()
  for id in [2, 12, 4, 5] { tab.click(css(".apple[data-id='{id}'] .skin")) }
  tab.click(role(:button, "D"))
  expect tab.value("Your word") == "card"
  expect tab.texts(css(".apple.held .letter")) == ["C", "A", "R", "D"]

  tab.click(role(:button, "C"))
  expect tab.value("Your word") == "ard"
  tab.click("Clear")
  expect tab.value("Your word") == "" and tab.count(css(".apple.held")) == 0
}

test "passing asks first, and scores nothing" {
  tab = open_spelling()
  tab.type("Your word", "car")
  tab.click("Pass")
  tab.click("Keep looking")
  expect tab.value("Your word") == "car"

  tab.click("Pass")
  tab.click("Score nothing")
  expect tab.texts(css(".yours .played strong")) == ["+0"]
    and tab.is_visible("Pip wins the round by 12")
}

test "a player who fences off too few apples is warned, and can only pass" {
  tab = open_rows(:pip, "orchard", "quizeat")
  warning = "One side has too few apples for a word, and it may be yours."
  expect not tab.is_visible(warning)
  tab.type("Slide", "200")
  expect tab.is_visible(warning)
  tab.click("Build the fence")
  expect advice_on(tab, "") == "That's too few apples for a word, so you'll have to pass."
}

test "picking an apple drops the typed letters that the side lacks, and Clear empties the field" {
  tab = open_rows(:pip, "chadorn", "quizeat")
  tab.click("Build the fence")
  expect advice_on(tab, "CHQZ") == "There's no Q on your side." and letters(tab, ".held") == "CH"
  tab.click(apple(2))
  tab.click(role(:button, "R"))
  expect tab.value("Your word") == "char" and verdict(tab) == "CHAR scores 6."
  tab.click("Clear")
  expect tab.value("Your word") == "" and tab.is_focused("Your word")
}
