// Words that the player adds to the list.
import test_tabs { css, open_tab }
import ./helpers {
  add_words, added_words, best_on_your_side, drawn_fence, jot_down, jotted, letters, load,
  open_rows, open_saved, pass, pass_next_round, play_word, refusal, remove_word, totals, unlisted,
  verdict,
}
import ./rules/dictionary { built_in }
import ./rules/helpers as lawns { level, passed_round, rows }
import ./rules/neighbors { Neighbor }

with test_tabs

const add = "Add to the list"
const chador_scores = "CHADOR scores 13, including 4 for its length."

test "a word that's refused in spelling is added by the button alone, and can then be played" {
  tab = open_rows(:pip, "chadorn", "quizeat")
  tab.click("Build the fence")
  tab.type("Your word", " Chador ")
  tab.press("enter")
  expect verdict(tab) == unlisted and tab.stored(:local, "additions") is none

  before = tab.stored(:local, "orchard")
  tab.click(add)
  expect not tab.is_visible(add) and verdict(tab) == chador_scores
  expect tab.value("Your word") == " Chador " and tab.is_focused("Your word")
  expect tab.stored(:local, "orchard") == before

  tab.click("Play word")
  expect letters(tab, ".theirs") == "QUIZ" and totals(tab) == ["13", "12"]
  expect best_on_your_side(tab) == "★ Best word there CHADOR 13"
  tab.click("Show a better fence")
  expect tab.texts(css(".look-back")) == ["This fence has a lead of 6, and yours 1."]
  expect tab.texts(css(".turn dd")) == ["CHADOR 13", "ZIT 7"]
}

test "no other refusal has the button" {
  tab = open_rows(:pip, "chadorn", "quizeat")
  jot_down(tab, "ANCHOR")
  for (word, reason) in [
    ("AD", "A word needs at least 3 letters."),
    ("ANCHORITE", "A word can have 8 letters at most."),
    ("CHADORS", "There's no S on the lawn."),
    ("CHAD0R", "Use only the letters A to Z."),
    ("ANCHOR", "You've already jotted that word."),
  ] {
    jot_down(tab, word)
    expect refusal(tab) == reason and not tab.is_visible(add)
  }

  jot_down(tab, "CHORD CHAIR QUIET QUIZ TEA DATE")
  expect refusal(tab) == "There's room for only 6. Remove one first." and not tab.is_visible(add)

  tab.click("Build the fence")
  for word in ["", "AD", "CHAD0R", "ANCHOR", "CATHODE"] {
    tab.type("Your word", word)
    expect not tab.is_visible(add)
  }

  expect verdict(tab) == "There's no T on your side."
}

test "a word that's refused as a jotting is added by the button alone, and can then be jotted" {
  tab = open_rows(:pip, "chadorn", "quizeat", is_solved: true)
  jot_down(tab, "CHADOR")
  tab.press("enter")
  expect refusal(tab) == unlisted and tab.stored(:local, "additions") is none

  tab.click(add)
  expect refusal(tab) == "" and not tab.is_visible(add) and jotted(tab) == []
  expect tab.value("A word to jot down") == "CHADOR" and tab.is_visible("Build the fence")
  tab.press("enter")
  expect jotted(tab) == ["CHADOR 13 sunny"]
  expect tab.texts(css(".knowledge")) == ["Pip doesn’t know it"]

  tab.click("Build the fence")
  play_word(tab, "ANCHOR")
  expect totals(tab) == ["12", "12"] and best_on_your_side(tab) == "Best word there CHADOR 13"
  expect tab.texts(css(".missed li")).has("chador")
}

test "the button goes when the jotting is changed, so it adds only a word that was refused" {
  tab = open_rows(:pip, "chadorn", "quizeat")
  jot_down(tab, "chador")
  expect tab.is_visible(add)
  tab.type("A word to jot down", "chad0r")
  expect not tab.is_visible(add)
}

test "just that spelling is added, and it lasts with another neighbor and into a later season" {
  tab = open_rows(:pip, "chadorn", "quizeat")
  add_words(tab, "chador")
  lawn = rows("chadors", "quizeat")
  load(tab, :bella, lawn, :fencing, [])
  tab.type("Turn", "0")
  tab.click("Build the fence")
  expect tab.has_text(css(".outcome"), "Bella took the shady side")
  tab.type("Your word", "CHADORS")
  expect verdict(tab) == unlisted
  tab.type("Your word", "CHADOR")
  expect verdict(tab) == chador_scores

  passed = passed_round(:bella, lawn)
  load(tab, :bella, lawn, :over, List.filled(8, passed))
  tab.click("Play another season")

  // The new season's own lawn is random.
  load(tab, :bella, lawn, :spelling(level, :sunny), [])
  play_word(tab, "chador")
  expect totals(tab)[0] == "13"
}

// To each of these, the top row is worth 10 and the bottom row 12, and CHADOR would be worth 13.
test "no neighbor learns an added word, even one that suits its habit" {
  neighbor = each(Neighbor.odile, :ames, :quince)
  var seen = List<List<Text>>()
  for words in ["", "chador"] {
    tab = open_rows(neighbor, "chadorj", "flitnes", is_solved: true)
    add_words(tab, words)
    expect tab.count(css(".shady .eyed")) == 1
    tab.click("Build the fence")
    pass(tab)
    var shown = tab.texts(css(".theirs .played, .known li"))
    shown.push(tab.texts(css(".yours dl .line"))[1])
    tab.click("Next round")
    shown.push(drawn_fence(tab))
    seen.push(shown)
    tab.close()
  }

  expect seen[0] == seen[1]
}

test "a neighbor with an added word on its side is said not to know it, and doesn't play it" {
  lawn = rows("chadorn", "quizeat")
  passed = passed_round(:quince, lawn)
  tab = open_saved(:quince, lawn, :choosing(level), [passed], is_solved: true)
  add_words(tab, "chador")
  tab.press("enter")
  expect tab.texts(css(".knowledge")) == ["Dr. Quince doesn’t know it"]
  tab.click(css("button.shady"))
  pass(tab)
  expect letters(tab, ".theirs") == "ANCHOR"
  expect tab.texts(css(".theirs dd")) == ["CHADOR 13"]
  expect not tab.texts(css(".notebook li")).has("chador")
}

test "an older save has no added words, and the list's size counts those that are added" {
  tab = open_rows(:pip, "chadorn", "quizeat")
  tab.click("How to play")
  expect tab.is_visible("You haven’t added any words.") and tab.count(css(".added")) == 0
  tab.click("Back to the lawn")
  add_words(tab, "chador")
  tab.click("How to play")
  expect tab.has_text(css("dialog"), "The list has {(built_in.all.size + 1).with_commas()} words")
}

test "a word that's removed is unlisted again, and its jotting with another neighbor goes" {
  tab = open_rows(:pip, "chadorn", "quizeat")
  add_words(tab, "chador carotid")
  jot_down(tab, "chador carotid")
  tab.click("Bella")
  expect added_words(tab) == ["CAROTID", "CHADOR"]
  remove_word(tab, "CHADOR")
  expect added_words(tab) == ["CAROTID"]

  tab.click("Pip")
  expect jotted(tab) == ["CAROTID 15 cut"]
  tab.click("Build the fence")
  tab.type("Your word", "chador")
  expect verdict(tab) == unlisted and tab.is_visible(add)
  pass(tab)
  expect best_on_your_side(tab) == "Best word there ANCHOR 12"
}

test "a word that's removed while it's in the field can't be played, and its jotting stays gone" {
  tab = open_rows(:pip, "chadorn", "quizeat")
  add_words(tab, "chador")
  jot_down(tab, "chador anchor")
  tab.click("Build the fence")
  tab.type("Your word", "chador")
  remove_word(tab, "CHADOR")
  expect verdict(tab) == unlisted and tab.is_disabled("Play word")
  tab.click(add)
  tab.reload()
  expect verdict(tab) == chador_scores and jotted(tab) == ["ANCHOR 12 sunny"]
}

test "removing a word that was played changes nothing in its round, right to the season's end" {
  set_time_limit(120s)
  tab = open_rows(:pip, "chadorn", "quizeat")
  add_words(tab, "chador")
  tab.click("Build the fence")
  play_word(tab, "chador")
  (saved, shown) = (tab.stored(:local, "orchard"), tab.texts(css(".turn, .notebook")))
  remove_word(tab, "CHADOR")
  for _ in 0..2 {
    expect best_on_your_side(tab) == "★ Best word there CHADOR 13" and totals(tab) == ["13", "12"]
    expect (tab.stored(:local, "orchard"), tab.texts(css(".turn, .notebook"))) == (saved, shown)
    tab.reload()
  }

  for _ in 2..=8 { pass_next_round(tab) }

  tab.click("End the season")
  expect tab.texts(css(".ledger strong.yours"))[0] == "CHADOR 13" and totals(tab)[0] == "13"
}

test "adding a word doesn't make it the best of a round that has been played" {
  tab = open_rows(:pip, "chadorn", "quizeat")
  tab.click("Build the fence")
  play_word(tab, "anchor")
  tab.store(:local, "additions", `{"words": ["chador"]}`)
  expect added_words(tab) == ["CHADOR"]
  expect best_on_your_side(tab) == "★ Best word there ANCHOR 12" and totals(tab) == ["12", "12"]
}

test "the look back goes without the jotting of a word that has been removed" {
  tab = open_rows(:pip, "chadorn", "quizeat")
  add_words(tab, "chador")
  jot_down(tab, "chador")
  tab.click("Build the fence")
  pass(tab)
  tab.click("Show a better fence")
  remove_word(tab, "CHADOR")
  expect tab.count(css(".look-back")) == 0
  expect best_on_your_side(tab) == "Best word there CHADOR 13" and totals(tab) == ["0", "12"]
}

test "a word that the built-in list has gained since it was added can't be removed" {
  tab = open_rows(:pip, "chadorn", "quizeat")
  tab.store(:local, "additions", `{"words": ["anchor", "chador"]}`)
  expect added_words(tab) == ["CHADOR"]
}

test "two open tabs see each other's words at once" {
  tab = open_rows(:pip, "chadorn", "quizeat")
  other = open_tab("/")
  jot_down(tab, "chador")
  jot_down(other, "carotid")
  tab.click(add)
  add_words(other, "carotid")
  expect added_words(tab) == ["CAROTID", "CHADOR"]
  remove_word(other, "CHADOR")
  expect added_words(tab) == ["CAROTID"]
}

test "saved words that can't be read cost no game, and are kept aside" {
  tab = open_rows(:pip, "chadorn", "quizeat")
  tab.store(:local, "additions", "not words")
  tab.reload()
  expect added_words(tab) == [] and letters(tab, ".garden") == "CHADORNQUIZEAT"
  add_words(tab, "chador")
  expect added_words(tab) == ["CHADOR"] and tab.stored(:local, "additions.unread") == "not words"
}
