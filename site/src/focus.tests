// Where the focus goes, and so what Enter does and whether a phone's keyboard comes up.
import test_tabs { BrowserTab, css, open_tab, role, wait }
import ./helpers {
  add_words, apple, garden, jot_down, jotted_words, jotting, lawn_points, load, open_device,
  open_phone, open_rows, press_at, refusal, small_phone, totals, unlisted,
}
import ./rules/helpers as lawns { level, passed_round, rows }

with test_tabs

const pass_question = "Pass this round?"

test "after Pass and Keep looking, Enter plays the apples that were clicked, if they're a word" {
  tab = open_rows(:pip, "chadorn", "quizeat")
  tab.click("Build the fence")
  tab.click("Pass")
  tab.click("Keep looking")
  for id in [2, 6] { tab.click(apple(id)) }
  tab.press("enter")
  expect totals(tab) == ["0", "0"] and not tab.is_visible(pass_question)

  for id in [0, 1, 4, 5] { tab.click(apple(id)) }
  tab.press("enter")
  expect totals(tab) == ["12", "12"]
}

test "after How to play, Enter plays the jotting that was clicked" {
  tab = open_rows(:pip, "chadorn", "quizeat")
  jot_down(tab, "chord")
  tab.click("Build the fence")
  tab.click("How to play")
  tab.click("Back to the lawn")
  tab.click(jotting("CHORD"))
  tab.press("enter")
  expect totals(tab) == ["10", "12"]
}

test "a button that's reached by Tab answers to Enter itself" {
  tab = open_rows(:pip, "chadorn", "quizeat")
  tab.click("Build the fence")
  for id in [2, 6, 0, 1, 4, 5] { tab.click(apple(id)) }
  for _ in ["Play word", "Clear", "Pass"] { tab.press("tab") }
  tab.press("enter")
  expect tab.is_visible(pass_question) and totals(tab) == ["0", "0"]
}

// Opens round 2 with CHORD and QUIZ jotted, CHORD's apples in the rack, and CHAR typed.
fn begin_word(tab: BrowserTab) {
  lawn = rows("chadorn", "quizeat")
  load(tab, :pip, lawn, :choosing(level), [passed_round(:pip, lawn)])
  jot_down(tab, "chord quiz")
  tab.click(css("button.sunny"))
  tab.type("Your word", "char")
}

test "Enter plays the word after any apple or jotting is pressed, whatever had the focus" {
  set_time_limit(120s)
  is_touch = each(false, true)
  (target, points) = each(
    (css(".apple[data-id='3']"), "10"),
    (css(".apple[data-id='9']"), "6"),
    (role(:button, "D"), "10"),
    (css(".jottings li", showing: "CHORD"), "10"),
    (css(".jottings li", showing: "QUIZ"), "6"),
  )

  tab = open_device(is_touch)
  tab.set_reduced_motion(true)
  begin_word(tab)
  begun = (tab.stored(:local, "orchard"), tab.stored(:local, "sketches"))
  for earlier in [
    "Pass", "Clear", "How to play", role(:tab, "Pip"), role(:button, "N"), css("#step"),
  ] {
    tab.store(:local, "orchard", begun.0)
    tab.store(:local, "sketches", begun.1)
    tab.focus(earlier)
    if target.contains("data-id") {
      (x, y) = lawn_points(tab, target)[0]
      press_at(tab, garden, x, y, is_touch)
    } else {
      box = tab.bounding_box(target)
      press_at(tab, target, box.width / 2.0, box.height / 2.0, is_touch)
    }

    // The field's focus is what brings up a phone's keyboard.
    expect tab.is_focused("Your word") == not is_touch
    tab.press("enter")
    expect totals(tab)[0] == points
  }
}

test "an apple or a jotting that's pressed by a key keeps the focus, and plays nothing" {
  tab = open_tab("/")
  begin_word(tab)
  (target, word) = each((role(:button, "D"), "chard"), (css("button.slip:enabled"), "chord"))
  tab.press_in(target, each("enter", "space"))
  expect tab.is_focused(target) and tab.value("Your word") == word and totals(tab)[0] == "0"
}

test "a tap on an apple neither scrolls a phone nor puts its keyboard away" {
  set_time_limit(120s)
  sideways = (small_phone.1, small_phone.0)
  tab = open_phone(each(small_phone, sideways))
  is_typing = each(false, true)
  tab.set_reduced_motion(true)
  begin_word(tab)
  tab.focus(if is_typing { "Your word" } else { "Pass" })
  tab.scroll_by(css("html"), 0.0, -1000.0)
  wait(1s)
  before = tab.bounding_box(garden)
  tab.tap(apple(3))
  wait(1s)
  expect tab.value("Your word") == "chard" and tab.bounding_box(garden) == before
  expect tab.is_focused("Your word") == is_typing
}

test "on a touch screen, adding a word or removing a jotting sends the focus to the heading" {
  set_time_limit(120s)
  tab = open_phone(small_phone)
  load(tab, :pip, rows("chadorn", "quizeat"), :fencing, [])
  tab.type("Turn", "0")
  jot_down(tab, "ANCHOR TEA CHADOR")
  expect refusal(tab) == unlisted
  for button in ["Add to the list", "Remove TEA"] {
    tab.tap(button)
    expect tab.is_focused(css("h2", text: "Place your fence"))
  }

  expect tab.value("A word to jot down") == "CHADOR" and jotted_words(tab) == ["ANCHOR"]
}

test "removing the last added word sends the focus to the heading of its section" {
  tab = open_rows(:pip, "chadorn", "quizeat")
  add_words(tab, "CHADOR")
  tab.click("How to play")
  tab.click("Remove CHADOR from the list")
  expect tab.is_focused(css("h3", text: "Add a missing word"))
  expect tab.is_visible("You haven’t added any words.")
}
