import test_tabs { BrowserTab, css, open_tab, role, wait }
import ../helpers {
  apple, jot_down, jotting, lawn_points, letters, load, open_device, open_phone, open_rows,
  open_saved, open_spelling, play_word, press_at, small_phone, totals, verdict,
}
import ../rules/helpers as lawns { along_the_hedge, level, passed_round, rows }

with test_tabs

fn advice_on(tab: BrowserTab, word: Str) -> Text {
  tab.type("Your word", word)
  verdict(tab)
}

test "the neighbor takes the side it likes, and the player is left the other" {
  tab = open_spelling()
  expect tab.is_visible("Pip took the shady side, so the sunny side is yours.")
  expect letters(tab, ".rack") == "ACDHORR"
  expect tab.count(css(".gate.shady .face")) == 1 and tab.texts(css(".gate.sunny")) == ["You"]
  expect tab.is_focused("Your word")
}

test "a word that can't be played says why, and Enter doesn't play it" {
  tab = open_spelling()
  expect advice_on(tab, "quiz") == "There's no Q on your side."
  expect advice_on(tab, "door") == "There's only 1 of the letter O on your side."
  expect advice_on(tab, "or") == "A word needs at least 3 letters."
  expect advice_on(tab, "c@r") == "Use only the letters A to Z."
  expect advice_on(tab, "drach") == "That isn't in the word list."
  tab.press("enter")
  expect tab.is_disabled("Play word")

  expect advice_on(tab, "Card") == "CARD scores 6."
  expect advice_on(tab, "chord") == "CHORD scores 10, including 2 for its length."
  tab.press("enter")
  expect tab.is_visible("Pip wins the round by 2")
}

test "the shortest and longest words are played, and so is one that no neighbor knows" {
  (word, points) = each(("tin", "+3"), ("strained", "+17"), ("sestina", "+13"))
  tab = open_saved(:pip, rows("strains", "edoubly"), :spelling(along_the_hedge, :sunny), [])
  expect advice_on(tab, "industrys") == "A word can have 8 letters at most."
  play_word(tab, word)
  expect letters(tab, ".yours") == word.upper_ascii()
  expect tab.texts(css(".yours .played strong")) == [points]
}

test "JAG and JAGS are accepted" {
  tab = open_saved(:pip, rows("jagsoir", "quizeat"), :spelling(level, :sunny), [])
  expect advice_on(tab, "jag") == "JAG scores 8."
  play_word(tab, "jags")
  expect tab.texts(css(".yours .played strong")) == ["+9"]
}

test "apples are picked on the lawn or in the rack, but not from over the fence" {
  tab = open_spelling()
  for id in [2, 12, 4, 5] { tab.click(css(".apple[data-id='{id}'] .skin")) }
  tab.click(role(:button, "D"))
  expect tab.value("Your word") == "card"
  expect tab.texts(css(".apple.held .letter")) == ["C", "A", "R", "D"]

  tab.click(role(:button, "C"))
  expect tab.value("Your word") == "ard"
  tab.click("Clear")
  expect tab.value("Your word") == "" and tab.count(css(".apple.held")) == 0
}

test "passing asks first, and scores nothing" {
  tab = open_spelling()
  tab.type("Your word", "car")
  tab.click("Pass")
  tab.click("Keep looking")
  expect tab.value("Your word") == "car"

  tab.click("Pass")
  tab.click("Score nothing")
  expect tab.texts(css(".yours .played strong")) == ["+0"]
    and tab.is_visible("Pip wins the round by 12")
}

test "a player who fences off too few apples is warned, and can only pass" {
  tab = open_rows(:pip, "orchard", "quizeat")
  warning = "One side has too few apples for a word, and it may be yours."
  expect not tab.is_visible(warning)
  tab.type("Slide", "200")
  expect tab.is_visible(warning)
  tab.click("Build the fence")
  expect advice_on(tab, "") == "That's too few apples for a word, so you'll have to pass."
}

const pass_question = "Pass this round?"

test "after Pass and Keep looking, Enter plays the apples that were clicked, if they're a word" {
  tab = open_rows(:pip, "chadorn", "quizeat")
  tab.click("Build the fence")
  tab.click("Pass")
  tab.click("Keep looking")
  for id in [2, 6] { tab.click(apple(id)) }
  tab.press("enter")
  expect totals(tab) == ["0", "0"] and not tab.is_visible(pass_question)

  for id in [0, 1, 4, 5] { tab.click(apple(id)) }
  tab.press("enter")
  expect totals(tab) == ["12", "12"]
}

test "after How to play, Enter plays the jotting that was clicked" {
  tab = open_rows(:pip, "chadorn", "quizeat")
  jot_down(tab, "chord")
  tab.click("Build the fence")
  tab.click("How to play")
  tab.click("Back to the lawn")
  tab.click(jotting("CHORD"))
  tab.press("enter")
  expect totals(tab) == ["10", "12"]
}

test "a button that's reached by Tab answers to Enter itself" {
  tab = open_rows(:pip, "chadorn", "quizeat")
  tab.click("Build the fence")
  for id in [2, 6, 0, 1, 4, 5] { tab.click(apple(id)) }
  for _ in ["Play word", "Clear", "Pass"] { tab.press("tab") }
  tab.press("enter")
  expect tab.is_visible(pass_question) and totals(tab) == ["0", "0"]
}

// Opens round 2 with CHORD and QUIZ jotted, CHORD's apples in the rack, and CHAR typed.
fn begin_word(tab: BrowserTab) {
  lawn = rows("chadorn", "quizeat")
  load(tab, :pip, lawn, :choosing(level), [passed_round(:pip, lawn)])
  jot_down(tab, "chord quiz")
  tab.click(css("button.sunny"))
  tab.type("Your word", "char")
}

test "Enter plays the word after any apple or jotting is pressed, whatever had the focus" {
  set_time_limit(120s)
  is_touch = each(false, true)
  (target, points) = each(
    (css(".apple[data-id='3']"), "10"),
    (css(".apple[data-id='9']"), "6"),
    (role(:button, "D"), "10"),
    (css(".jottings li", showing: "CHORD"), "10"),
    (css(".jottings li", showing: "QUIZ"), "6"),
  )

  tab = open_device(is_touch)
  tab.set_reduced_motion(true)
  begin_word(tab)
  begun = (tab.stored(:local, "orchard"), tab.stored(:local, "sketches"))
  for earlier in [
    "Pass", "Clear", "How to play", role(:tab, "Pip"), role(:button, "N"), css("#step"),
  ] {
    tab.store(:local, "orchard", begun.0)
    tab.store(:local, "sketches", begun.1)
    tab.focus(earlier)
    if target.contains("data-id") {
      (x, y) = lawn_points(tab, target)[0]
      press_at(tab, css(".garden"), x, y, is_touch)
    } else {
      box = tab.bounding_box(target)
      press_at(tab, target, box.width / 2.0, box.height / 2.0, is_touch)
    }

    // The field's focus is what brings up a phone's keyboard.
    expect tab.is_focused("Your word") == not is_touch
    tab.press("enter")
    expect totals(tab)[0] == points
  }
}

test "an apple or a jotting that's pressed by a key keeps the focus, and plays nothing" {
  tab = open_tab("/")
  begin_word(tab)
  (target, word) = each((role(:button, "D"), "chard"), (css("button.slip:enabled"), "chord"))
  tab.press_in(target, each("enter", "space"))
  expect tab.is_focused(target) and tab.value("Your word") == word and totals(tab)[0] == "0"
}

test "a tap on an apple neither scrolls a phone nor puts its keyboard away" {
  set_time_limit(120s)
  sideways = (small_phone.1, small_phone.0)
  tab = open_phone(each(small_phone, sideways))
  is_typing = each(false, true)
  tab.set_reduced_motion(true)
  begin_word(tab)
  tab.focus(if is_typing { "Your word" } else { "Pass" })
  tab.scroll_by(css("html"), 0.0, -1000.0)
  wait(1s)
  before = tab.bounding_box(css(".garden"))
  tab.tap(apple(3))
  wait(1s)
  expect tab.value("Your word") == "chard" and tab.bounding_box(css(".garden")) == before
  expect tab.is_focused("Your word") == is_typing
}
