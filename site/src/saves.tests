// The game is saved after every move, and every open tab shows the same one.
import test_tabs { css, open_tab }
import ./helpers { drawn_fence, letters, open_rows, open_spelling, play_word, settle_fence, totals }

with test_tabs

test "a reload in the middle of a round doesn't take a move back" {
  tab = open_spelling()
  tab.reload()
  expect letters(tab, ".rack") == "ACDHORR"
  expect drawn_fence(tab) == "rotate(0) translate(0 0)"
}

test "each neighbor has a lawn of its own, which lasts through a visit elsewhere and a reload" {
  tab = open_rows(:odile, "orchard", "lawnieu")
  tab.click("Mr. Ames")
  ames_letters = letters(tab, ".garden")
  expect ames_letters != "ORCHARDLAWNIEU"

  tab.reload()
  expect tab.texts(css(".who h2")) == ["Mr. Ames"] and letters(tab, ".garden") == ames_letters
  tab.click("Odile")
  expect letters(tab, ".garden") == "ORCHARDLAWNIEU"
}

test "a second tab follows the game, and its stale pass doesn't throw away a later round" {
  set_time_limit(120s)
  first = open_rows(:pip, "orchard", "quizeat")
  second = open_tab("/")
  first.click("Build the fence")
  second.type("Your word", "car")
  second.click("Pass")

  play_word(first, "orchard")
  first.click("Next round")
  settle_fence(first)
  second.click("Score nothing")
  for tab in [first, second] {
    expect totals(tab) == ["16", "12"] and tab.value("Your word") == ""
  }
}
