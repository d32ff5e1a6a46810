import test_tabs { css }
import ../helpers {
  best_on_your_side, letters, open_first_reveal, open_rows, open_saved, pass, play_word,
  settle_fence,
}
import ../rules/dictionary { built_in }
import ../rules/helpers as lawns { level, rows }
import ../rules/models { slow_best_of, slow_score, slow_vocabulary }
import ../rules/neighbors { Neighbor }

with test_tabs

test "both words are shown, with the best on each side" {
  tab = open_first_reveal("road")
  expect letters(tab, ".yours") == "ROAD"
  expect letters(tab, ".theirs") == "QUIZ"
  expect tab.texts(css(".played strong")) == ["+5", "+12"]
  expect tab.texts(css(".yours dt")) == ["Best word there", "Best that Pip knows"]
  expect tab.texts(css(".yours dd")) == ["ORCHARD 16", "ARCH 6"]
  expect tab.texts(css(".theirs dd")) == ["QUIZ 12"]
  expect tab.texts(css(".dent-letter")).join("") == "ORADQUIZ"
  expect tab.texts(css(".remark")) == ["“Ha! I win, I win, I win!”"]
}

test "a neighbor who knows longer words takes the other side of the same fence" {
  tab = open_rows(:quince, "orchard", "quizeat")
  tab.click("Build the fence")
  play_word(tab, "quiz")
  expect letters(tab, ".theirs") == "ORCHARD"
  expect tab.texts(css(".yours dt")) == ["★ Best word there", "Best that Dr. Quince knows"]
  expect tab.texts(css(".yours dd")) == ["QUIZ 12", "QUIET 11"]
}

test "a round that's won or tied says so, and is marked on the scoreboard" {
  (bottom, word, heading, mark) = each(
    ("quizeat", "orchard", "You win the round by 4", "won"),
    ("lawniuu", "lawn", "The round is a tie", "tied"),
  )
  tab = open_rows(:pip, "orchard", bottom)
  tab.click("Build the fence")
  play_word(tab, word)
  expect tab.texts(css("#step")) == [heading] and tab.count(css(".pip.{mark}")) == 1
}

test "the best word on the neighbor's side is shown when the neighbor didn't know it" {
  tab = open_saved(:pip, rows("orchard", "quizeat"), :spelling(level, :shady), [])
  play_word(tab, "quiz")
  expect letters(tab, ".theirs") == "ARCH"
  expect tab.texts(css(".theirs dl")) == ["Best word there ORCHARD 16"]
}

test "a word that ties with the best is starred as the best, and a lesser one isn't" {
  (word, shown) = each(("tacit", "★ Best word there TACIT 8"), ("tact", "Best word there ATTIC 8"))
  tab = open_saved(:pip, rows("attiicu", "quizeat"), :spelling(level, :sunny), [])
  play_word(tab, word)
  expect best_on_your_side(tab) == shown
}

test "a side that has no word shows none, and passing there earns no star" {
  tab = open_saved(:pip, rows("vvwwkkq", "quizeat"), :spelling(level, :sunny), [])
  pass(tab)
  expect tab.texts(css(".yours dl .line")) == ["Best word there none", "Best that Pip knows none"]
}

fn with_score(word: Str) -> Text {
  if word.is_empty() { "none" } else { "{word.upper_ascii()} {slow_score(word)}" }
}

test "each neighbor takes and plays the best word that it knows, whoever divides" {
  set_time_limit(120s)
  neighbor = each(Neighbor.all)
  known = slow_vocabulary(neighbor)
  tab = open_rows(neighbor, "strewed", "bachiou")
  for round in 1..=3 {
    settle_fence(tab)
    (yours, theirs) =
      (letters(tab, ".rack").lower_ascii(), letters(tab, ".apple:not(.pickable)").lower_ascii())
    (left_behind, played) = (slow_best_of(known, yours), slow_best_of(known, theirs))
    if round != 2 { expect slow_score(played) >= slow_score(left_behind) }

    pass(tab)
    expect letters(tab, ".theirs").lower_ascii() == played
    expect tab.texts(css(".yours dd"))
      == [with_score(slow_best_of(built_in.all, yours)), with_score(left_behind)]
    tab.click("Next round")
  }
}

test "a player who is left no apples is told so at each step, and has no best word" {
  tab = open_rows(:pip, "chadorn", "quizeat")
  tab.type("Slide", "220")
  expect tab.texts(css(".side-card.shady .pile")) == ["No apples"]
  tab.click("Build the fence")
  expect tab.has_text(css(".outcome"), "Pip took the sunny side")
  expect tab.texts(css(".rack")) == ["There are no apples on your side."]

  pass(tab)
  expect tab.texts(css(".yours .pile")) == ["Passed"]
  expect best_on_your_side(tab) == "Best word there none"
  expect letters(tab, ".theirs") == "QUIZ" and tab.texts(css(".played strong")) == ["+0", "+12"]
  expect tab.texts(css(".theirs dl")) == ["Best word there ACQUIRED 22"]
}
