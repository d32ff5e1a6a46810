// The game, the jottings and the player's words are saved apart, so full storage may lose just one.
import test_tabs { BrowserTab, css }
import ./helpers { add_words, added_words, jot_down, jotted, open_rows, pass, play_word }

with test_tabs

// CHADOR's jotting is saved, but its place on the list isn't.
fn jot_unsaved_word() -> BrowserTab {
  tab = open_rows(:pip, "chadorn", "quizeat")
  tab.set_storage_full(true)
  add_words(tab, "chador")
  tab.set_storage_full(false)
  jot_down(tab, "chador")
  expect jotted(tab) == ["CHADOR 13 sunny"]
  tab
}

test "a word that couldn't be saved is neither listed nor jotted after a reload" {
  tab = jot_unsaved_word()
  tab.click("Build the fence")
  tab.reload()
  expect added_words(tab) == [] and jotted(tab) == []
  pass(tab)
  expect tab.is_visible("Next round") and tab.count(css(".look-back")) == 0
}

test "a jotting from a round that couldn't be saved doesn't turn up on a lawn that can't spell it" {
  tab = open_rows(:pip, "chadorn", "quizeat")
  tab.click("Build the fence")
  last_saved = tab.stored(:local, "orchard")
  play_word(tab, "anchor")
  tab.click("Next round")
  jot_down(tab, "whistle date")
  expect tab.texts(css(".jottings b")) == ["WHISTLE", "DATE"]

  tab.store(:local, "orchard", last_saved, is_heard: false)
  tab.reload()
  pass(tab)
  tab.click("Next round")
  expect tab.texts(css(".jottings b")) == ["DATE"]
}
