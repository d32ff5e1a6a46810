import test_tabs { css, open_tab }
import ./helpers {
  letters, open_first_reveal, open_rows, pass, pass_next_round, play_word, settle_fence, totals,
}

with test_tabs

test "the page opens on a lawn of fourteen apples" {
  tab = open_tab("/")
  expect tab.count(css(".garden .apple")) == 14
  expect tab.texts(css(".remark")) == ["“You cut it, and I get to pick!”"]
  expect tab.count(css(".pile .letter")) == 14
}

test "each neighbor has a lawn of its own, which lasts through a visit elsewhere and a reload" {
  tab = open_rows(:odile, "orchard", "lawnieu")
  tab.click("Mr. Ames")
  ames_letters = letters(tab, ".garden")
  expect ames_letters != "ORCHARDLAWNIEU"

  tab.reload()
  expect tab.texts(css(".who h2")) == ["Mr. Ames"] and letters(tab, ".garden") == ames_letters
  tab.click("Odile")
  expect letters(tab, ".garden") == "ORCHARDLAWNIEU"
}

test "a save that can't be read gives a fresh start" {
  tab = open_tab("/")
  tab.store(:local, "orchard", `{"current": {"season": 7}}`)
  tab.reload()
  expect tab.count(css(".garden .apple")) == 14 and tab.is_visible("Place your fence")
}

test "a newcomer's first move is made on the lawn that they saw, whatever the storage held" {
  (saved, is_full) = each<(Text?, Bool)>((none, false), (none, true), ("not a game", false))
  tab = open_tab("/")
  tab.store(:local, "orchard", saved)
  tab.set_storage_full(is_full)
  tab.reload()
  seen = letters(tab, ".garden")
  tab.click("Build the fence")
  expect tab.is_visible("Spell a word") and letters(tab, ".garden") == seen
  pass(tab)
  expect tab.is_visible("Next round")
}

test "the rules open and close, and give the apples' values" {
  tab = open_tab("/")
  tab.click("How to play")
  expect tab.is_visible("One divides, and the other chooses")
  expect tab.texts(css("dialog .legend .points")) == ["1", "2", "3", "5"]
  expect tab.texts(css("dialog h3"))
    == ["Know your neighbor", "Jot down words", "Look back", "Add a missing word"]
  tab.press("escape")
  expect not tab.is_visible("One divides, and the other chooses")
}

test "each step of a round fits a small phone" {
  set_time_limit(120s)
  tab = open_rows(:captain, "orchard", "quizeat")
  tab.resize(340, 700)
  for step in ["Build the fence", "Pass", "Score nothing", "Next round", css("button.sunny")] {
    expect not tab.overflows_horizontally(css("html"))
    tab.click(step)
  }
}

test "a double click on one move doesn't make the next as well" {
  set_time_limit(120s)
  tab = open_first_reveal("")
  pass_next_round(tab)
  clicked = tab.bounding_box("Next round")
  tab.double_click("Next round")
  expect tab.is_visible("Round 3 of 8") and tab.is_visible("Place your fence")
  expect tab.bounding_box("Build the fence").overlaps(clicked)
}

test "a second tab follows the game, and its stale pass doesn't throw away a later round" {
  set_time_limit(120s)
  first = open_rows(:pip, "orchard", "quizeat")
  second = open_tab("/")
  first.click("Build the fence")
  second.type("Your word", "car")
  second.click("Pass")

  play_word(first, "orchard")
  first.click("Next round")
  settle_fence(first)
  second.click("Score nothing")
  for tab in [first, second] {
    expect totals(tab) == ["16", "12"] and tab.value("Your word") == ""
  }
}

test "the game goes on when the browser can't save it" {
  tab = open_rows(:pip, "orchard", "quizeat")
  tab.set_storage_full(true)
  tab.click("Build the fence")
  play_word(tab, "orchard")
  expect totals(tab) == ["16", "12"]
}

test "clicking and typing at random doesn't break the page" {
  set_time_limit(120s)
  tab = open_tab("/")
  tab.run_random_steps(80)
  expect tab.count(css(".garden .apple")) == 14
}
