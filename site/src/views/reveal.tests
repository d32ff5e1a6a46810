import test_tabs { css }
import ../helpers { open_rows, play_word }

with test_tabs

test "both words are shown, with the best on each side" {
  tab = open_rows(:pip, "orchard", "quizeat")
  tab.click("Build the fence")
  play_word(tab, "road")
  expect tab.texts(css(".yours .letter")).join("") == "ROAD"
  expect tab.texts(css(".theirs .letter")).join("") == "QUIZ"
  expect tab.texts(css(".played strong")) == ["+5", "+12"]
  expect tab.texts(css(".yours dt")) == ["Best word there", "Best that Pip knows"]
  expect tab.texts(css(".yours dd")) == ["ORCHARD 16", "ARCH 6"]
  expect tab.texts(css(".theirs dd")) == ["QUIZ 12"]
  expect tab.texts(css(".dent-letter")).join("") == "ORADQUIZ"
  expect tab.texts(css(".remark")) == ["“Ha! I win, I win, I win!”"]
}

test "a neighbor who knows longer words takes the other side of the same fence" {
  tab = open_rows(:quince, "orchard", "quizeat")
  tab.click("Build the fence")
  play_word(tab, "quiz")
  expect tab.texts(css(".theirs .letter")).join("") == "ORCHARD"
  expect tab.texts(css(".yours dt")) == ["★ Best word there", "Best that Dr. Quince knows"]
  expect tab.texts(css(".yours dd")) == ["QUIZ 12", "QUIET 11"]
}

test "a round that's won or tied says so, and is marked on the scoreboard" {
  (bottom, word, heading, mark) = each(
    ("quizeat", "orchard", "You win the round by 4", "won"),
    ("lawniuu", "lawn", "The round is a tie", "tied"),
  )
  tab = open_rows(:pip, "orchard", bottom)
  tab.click("Build the fence")
  play_word(tab, word)
  expect tab.texts(css("#step")) == [heading] and tab.count(css(".pip.{mark}")) == 1
}
