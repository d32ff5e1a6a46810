import test_tabs { BrowserTab, css, open_tab }
import ../helpers {
  garden, jot_down, jotted, jotted_words, jotting, letters, open_rows, open_saved, pass, refusal,
  settle_fence, totals,
}
import ../rules/helpers as lawns { level, passed_round, rows }
import ../rules/models { slow_best_word }

with test_tabs

const field = "A word to jot down"

fn open_four() -> BrowserTab {
  tab = open_rows(:pip, "orchard", "quizeat")
  tab.type(field, " Quiz ")
  tab.press("enter")
  jot_down(tab, "chair TEA orchard")
  tab
}

fn refusal_of(tab: BrowserTab, word: Str) -> Text {
  tab.type(field, word)
  tab.press("enter")
  refusal(tab)
}

test "Enter jots a word and makes no move, and each jotting follows the fence" {
  tab = open_four()
  expect tab.is_visible("Build the fence") and tab.value(field) == "" and tab.is_focused(field)
  expect jotted(tab) == ["ORCHARD 16 sunny", "QUIZ 12 shady", "CHAIR 9 cut", "TEA 3 shady"]
  tab.type("Turn", "90")
  tab.type("Slide", "40")
  expect jotted(tab) == ["ORCHARD 16 cut", "QUIZ 12 cut", "CHAIR 9 cut", "TEA 3 sunny"]
}

test "the jottings follow a drag before it's let go" {
  set_time_limit(120s)
  tab = open_four()
  tab.point_at(garden, -40.0, -250.0)
  tab.pointer_down()
  tab.point_at(garden, -40.0, 250.0)
  expect jotted(tab) == ["ORCHARD 16 cut", "QUIZ 12 cut", "CHAIR 9 cut", "TEA 3 sunny"]
}

test "a word that doesn't qualify is refused with its reason, and so is a seventh" {
  tab = open_four()
  expect refusal_of(tab, "QUIZ") == "You've already jotted that word."
  expect refusal_of(tab, "ROAM") == "There's no M on the lawn."
  expect refusal_of(tab, "TOOT") == "There's only 1 of the letter T on the lawn."
  expect refusal_of(tab, "AT") == "A word needs at least 3 letters."
  expect refusal_of(tab, "CHARQ") == "That isn't in the word list."
  expect refusal_of(tab, " ") == "Type a word first."
  expect jotted(tab).size == 4

  expect refusal_of(tab, "CHAR") == "" and refusal_of(tab, "CARD") == ""
  expect refusal_of(tab, "DATE") == "There's room for only 6. Remove one first."
  expect jotted(tab)[3..] == ["CARD 6 sunny", "CHAR 6 sunny", "TEA 3 shady"]

  tab.click("Remove TEA")
  expect refusal(tab) == "" and tab.is_focused(field)
  tab.click("Jot it")
  expect jotted(tab)[3..] == ["CARD 6 sunny", "CHAR 6 sunny", "DATE 5 cut"]
}

test "a reason goes when the word is changed, and neither follows the player elsewhere" {
  tab = open_four()
  expect refusal_of(tab, "roam") != ""
  tab.type(field, "roa")
  expect refusal(tab) == ""
  expect refusal_of(tab, "") != ""
  tab.click("Bella")
  expect refusal(tab) == ""
  tab.type(field, "roa")
  tab.click("Pip")
  expect tab.value(field) == ""
}

test "whether the neighbor knows a jotting shows only once the habit is guessed" {
  is_solved = each(false, true)
  tab = open_rows(:pip, "orchard", "quizeat", is_solved: is_solved)
  jot_down(tab, "ORCHARD QUIZ ADZE")
  expect jotted(tab) == ["ORCHARD 16 sunny", "QUIZ 12 shady", "ADZE 9 cut"]
  if is_solved {
    expect tab.texts(css(".knowledge"))
      == ["Pip doesn’t know it", "Pip knows it", "Pip doesn’t know it"]
  } else {
    expect tab.texts(css(".jottings li")) == jotted(tab)
  }
}

test "nothing can be jotted or removed once the fence is built" {
  tab = open_four()
  expect tab.count(css("#jot")) == 1 and tab.count(css(".remove")) == 4
  tab.click("Build the fence")
  expect tab.count(css("#jot, .remove")) == 0 and jotted(tab).size == 4
}

fn open_choosing() -> BrowserTab {
  lawn = rows("teacorn", "teasnlk")
  passed = passed_round(:pip, lawn)
  tab = open_saved(:pip, lawn, :choosing(level), [passed])
  jot_down(tab, "tea corn snake cloak")
  tab
}

test "pressing a jotting of the player's side fills the field, and doesn't play it" {
  tab = open_choosing()
  shown: List<Text> = ["CLOAK 10 cut", "SNAKE 9 shady", "CORN 5 sunny", "TEA 3 both"]
  expect jotted(tab) == shown and tab.is_visible("Pick a side")
  tab.click(css("button.shady"))
  expect jotted(tab) == shown
  expect tab.texts(css(".slip:disabled b")) == ["CLOAK", "CORN"]

  tab.type("Your word", "SEAL")
  tab.click(jotting("SNAKE"))
  expect tab.value("Your word") == "snake" and totals(tab)[0] == "0"
  expect tab.texts(css("#verdict")) == ["SNAKE scores 9, including 2 for its length."]
  tab.press("enter")
  expect tab.texts(css(".yours .played strong")) == ["+9"] and jotted(tab) == []
  expect tab.count(css(".look-back")) == 0 and not tab.is_visible("Show a better fence")
}

test "a jotting that's on both sides can be pressed on either, and spends that side's apples" {
  (side, pressable, ids) = each(("sunny", "CORN", [0, 1, 2]), ("shady", "SNAKE", [7, 8, 9]))
  tab = open_choosing()
  tab.click(css("button.{side}"))
  expect tab.texts(css("button.slip:enabled b")) == [pressable, "TEA"]
  tab.click(jotting("TEA"))
  expect tab.count(css(".held")) == 3
  expect ids.all(id => tab.count(css(".held[data-id='{id}']")) == 1)
}

test "the jottings that the next lawn can spell stay, with their own neighbor, through a reload" {
  tab = open_rows(:pip, "orchard", "quizeat")
  jot_down(tab, "ORCHARD QUIZ TEA")
  tab.click("Build the fence")
  pass(tab)
  tab.click("Next round")
  expect jotted_words(tab) == ["ORCHARD", "TEA"]
  tab.click("Bella")
  expect jotted_words(tab) == []
  tab.click("Pip")
  tab.reload()
  expect jotted_words(tab) == ["ORCHARD", "TEA"]

  tab.click("Remove TEA")
  jot_down(tab, "card")
  expect jotted_words(open_tab("/")) == ["ORCHARD", "CARD"]
}

test "a new season starts with no jottings" {
  lawn = rows("orchard", "vvwwkkq")
  passed = passed_round(:pip, lawn)
  tab = open_saved(:pip, lawn, :choosing(level), List.filled(7, passed))
  jot_down(tab, "car rod had oar")
  expect jotted(tab).size == 4
  settle_fence(tab)
  pass(tab)
  tab.click("End the season")
  expect jotted(tab) == []
  tab.click("Play another season")
  expect tab.is_visible("Place your fence") and jotted(tab) == []
}

test "a newcomer's first jotting outlasts a reload" {
  tab = open_tab("/")
  word = slow_best_word(letters(tab, ".garden").lower_ascii()).upper_ascii()
  jot_down(tab, word)
  tab.reload()
  expect jotted_words(tab) == [word]
}
