import test_tabs { css, open_tab }
import ./helpers {
  best_on_your_side, letters, open_first_reveal, open_rows, pass_next_round, play_word, totals,
}

with test_tabs

test "the page opens on a lawn of fourteen apples" {
  tab = open_tab("/")
  expect tab.count(css(".garden .apple")) == 14
  expect tab.texts(css(".remark")) == ["“You cut it, and I get to pick!”"]
  expect tab.count(css(".pile .letter")) == 14
}

test "the round in the README goes as it's shown" {
  tab = open_rows(:pip, "chadorn", "quizeat")
  expect (tab.value("Turn"), tab.value("Slide")) == ("0", "0")
  tab.click("Build the fence")
  expect letters(tab, ".pickable") == "CHADORN"
  play_word(tab, "CHORD")
  expect letters(tab, ".theirs") == "QUIZ" and totals(tab) == ["10", "12"]
  expect tab.is_visible("Pip wins the round by 2")
  expect best_on_your_side(tab) == "Best word there ANCHOR 12"

  tab.click("Next round")
  lawn = letters(tab, ".garden")
  expect lawn.size == 14 and lawn.starts_with("ANEAT") and tab.is_visible("Pick a side")
}

test "the rules open and close, and give the apples' values" {
  tab = open_tab("/")
  tab.click("How to play")
  expect tab.is_visible("One divides, and the other chooses")
  expect tab.texts(css("dialog .legend .points")) == ["1", "2", "3", "5"]
  expect tab.texts(css("dialog h3"))
    == ["Know your neighbor", "Jot down words", "Look back", "Add a missing word"]
  tab.press("escape")
  expect not tab.is_visible("One divides, and the other chooses")
}

test "a double click on one move doesn't make the next as well" {
  set_time_limit(120s)
  tab = open_first_reveal("")
  pass_next_round(tab)
  clicked = tab.bounding_box("Next round")
  tab.double_click("Next round")
  expect tab.is_visible("Round 3 of 8") and tab.is_visible("Place your fence")
  expect tab.bounding_box("Build the fence").overlaps(clicked)
}

test "clicking and typing at random doesn't break the page" {
  set_time_limit(120s)
  tab = open_tab("/")
  tab.run_random_steps(80)
  expect tab.count(css(".garden .apple")) == 14
}
