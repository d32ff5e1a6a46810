// Words that the player adds to the list.
import test_tabs { BrowserTab, css }
import ./helpers { add_words, jot_down, jotted, load, open_rows, open_saved, pass, play_word }
import ./rules/dictionary { built_in }
import ./rules/helpers as lawns { level, rows }
import ./rules/neighbors { Neighbor }
import ./rules/round { Play, Round }

with test_tabs

const add = "Add to the list"
const unlisted = "That isn't in the word list."
const chador_scores = "CHADOR scores 13, including 4 for its length."

fn verdict(tab: BrowserTab) -> Text { tab.texts(css("#verdict")).join("") }

fn refusal(tab: BrowserTab) -> Text { tab.texts(css("#refusal")).join("") }

fn totals(tab: BrowserTab) -> List<Text> { tab.texts(css(".total strong")) }

fn best_on_your_side(tab: BrowserTab) -> Text { tab.texts(css(".yours dl .line"))[0] }

test "a word that's refused in spelling is added by the button alone, and can then be played" {
  tab = open_rows(:pip, "chadorn", "quizeat")
  tab.click("Build the fence")
  tab.type("Your word", " Chador ")
  tab.press("enter")
  expect verdict(tab) == unlisted and tab.stored(:local, "additions") is none

  before = tab.stored(:local, "orchard")
  tab.click(add)
  expect not tab.is_visible(add) and verdict(tab) == chador_scores
  expect tab.value("Your word") == " Chador " and tab.is_focused("Your word")
  expect tab.stored(:local, "orchard") == before

  tab.click("Play word")
  expect tab.texts(css(".theirs .letter")).join("") == "QUIZ" and totals(tab) == ["13", "12"]
  expect best_on_your_side(tab) == "★ Best word there CHADOR 13"
  tab.click("Show a better fence")
  expect tab.texts(css(".look-back")) == ["This fence has a lead of 6, and yours 1."]
  expect tab.texts(css(".turn dd")) == ["CHADOR 13", "ZIT 7"]
}

test "no other refusal has the button" {
  tab = open_rows(:pip, "chadorn", "quizeat")
  jot_down(tab, "ANCHOR")
  for (word, reason) in [
    ("AD", "A word needs at least 3 letters."),
    ("ANCHORITE", "A word can have 8 letters at most."),
    ("CHADORS", "There's no S on the lawn."),
    ("CHAD0R", "Use only the letters A to Z."),
    ("ANCHOR", "You've already jotted that word."),
  ] {
    jot_down(tab, word)
    expect refusal(tab) == reason and not tab.is_visible(add)
  }

  jot_down(tab, "CHORD CHAIR QUIET QUIZ TEA DATE")
  expect refusal(tab) == "There's room for only 6. Remove one first." and not tab.is_visible(add)

  tab.click("Build the fence")
  for word in ["", "AD", "CHAD0R", "ANCHOR", "CATHODE"] {
    tab.type("Your word", word)
    expect not tab.is_visible(add)
  }

  expect verdict(tab) == "There's no T on your side."
}

test "a word that's refused as a jotting is added by the button alone, and can then be jotted" {
  tab = open_rows(:pip, "chadorn", "quizeat", is_solved: true)
  jot_down(tab, "CHADOR")
  tab.press("enter")
  expect refusal(tab) == unlisted and tab.stored(:local, "additions") is none

  tab.click(add)
  expect refusal(tab) == "" and not tab.is_visible(add) and jotted(tab) == []
  expect tab.value("A word to jot down") == "CHADOR" and tab.is_visible("Build the fence")
  tab.press("enter")
  expect jotted(tab) == ["CHADOR 13 sunny"]
  expect tab.texts(css(".knowledge")) == ["Pip doesn’t know it"]

  tab.click("Build the fence")
  play_word(tab, "ANCHOR")
  expect totals(tab) == ["12", "12"] and best_on_your_side(tab) == "Best word there CHADOR 13"
  expect tab.texts(css(".missed li")).has("chador")
}

test "the button goes when the jotting is changed, so it adds only a word that was refused" {
  tab = open_rows(:pip, "chadorn", "quizeat")
  jot_down(tab, "chador")
  expect tab.is_visible(add)
  tab.type("A word to jot down", "chad0r")
  expect not tab.is_visible(add)
}

test "just that spelling is added, and it lasts with another neighbor and into a later season" {
  tab = open_rows(:pip, "chadorn", "quizeat")
  add_words(tab, "chador")
  lawn = rows("chadors", "quizeat")
  load(tab, :bella, lawn, :fencing, [])
  tab.type("Turn", "0")
  tab.click("Build the fence")
  expect tab.has_text(css(".outcome"), "Bella took the shady side")
  tab.type("Your word", "CHADORS")
  expect verdict(tab) == unlisted
  tab.type("Your word", "CHADOR")
  expect verdict(tab) == chador_scores

  passed = Round(built_in, :bella, lawn, level, :sunny, Play {})
  load(tab, :bella, lawn, :over, List.filled(8, passed))
  tab.click("Play another season")

  // The new season's own lawn is random.
  load(tab, :bella, lawn, :spelling(level, :sunny), [])
  play_word(tab, "chador")
  expect totals(tab)[0] == "13"
}

// To each of these, the top row is worth 10 and the bottom row 12, and CHADOR would be worth 13.
test "no neighbor learns an added word, even one that suits its habit" {
  neighbor = each(Neighbor.odile, :ames, :quince)
  var seen = List<List<Text>>()
  for words in ["", "chador"] {
    tab = open_rows(neighbor, "chadorj", "flitnes", is_solved: true)
    add_words(tab, words)
    expect tab.count(css(".shady .eyed")) == 1
    tab.click("Build the fence")
    pass(tab)
    var shown = tab.texts(css(".theirs .played, .known li"))
    shown.push(tab.texts(css(".yours dl .line"))[1])
    tab.click("Next round")
    shown.push(tab.attribute(css(".fence"), "transform") else panic("the lawn has a fence"))
    seen.push(shown)
    tab.close()
  }

  expect seen[0] == seen[1]
}

test "a neighbor with an added word on its side is said not to know it, and doesn't play it" {
  lawn = rows("chadorn", "quizeat")
  passed = Round(built_in, :quince, lawn, level, :sunny, Play {})
  tab = open_saved(:quince, lawn, :choosing(level), [passed], is_solved: true)
  add_words(tab, "chador")
  tab.press("enter")
  expect tab.texts(css(".knowledge")) == ["Dr. Quince doesn’t know it"]
  tab.click(css("button.shady"))
  pass(tab)
  expect tab.texts(css(".theirs .letter")).join("") == "ANCHOR"
  expect tab.texts(css(".theirs dd")) == ["CHADOR 13"]
  expect not tab.texts(css(".notebook li")).has("chador")
}

test "a word can be added and played when the browser can't save it" {
  tab = open_rows(:pip, "chadorn", "quizeat")
  tab.set_storage_full(true)
  add_words(tab, "chador carotid")
  tab.click("Build the fence")
  play_word(tab, "chador")
  expect totals(tab) == ["13", "12"]
}
