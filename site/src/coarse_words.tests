// Neighbors and the notebook keep off coarse words, which the player may still play.
import test_tabs { css }
import ./helpers {
  best_on_your_side, letters, open_rows, open_saved, pass, play_or_pass, play_word, totals,
}
import ./rules/dictionary { Dictionary }
import ./rules/helpers as lawns { level, list, rows }
import ./rules/round { Play, Round }

with test_tabs

test "Pip plays her best word that isn't coarse" {
  tab = open_rows(:pip, "cockrta", "uelnsin")
  tab.click("Build the fence")
  expect tab.has_text(css(".outcome"), "Pip took the sunny side")
  pass(tab)
  expect letters(tab, ".theirs") == "CORK" and tab.texts(css(".played strong")) == ["+0", "+7"]
  expect tab.texts(css(".theirs dd")) == ["CRACK 11"]
}

test "a coarse word doesn't draw Pip to its side, and the player may play it" {
  tab = open_rows(:pip, "cockrta", "uenxtsi", is_solved: true)
  expect tab.texts(css(".shady .eyed")) == ["Pip’s pick"]
  tab.click("Build the fence")
  expect tab.has_text(css(".outcome"), "Pip took the shady side")
  play_word(tab, "cock")
  expect letters(tab, ".theirs") == "EXIT" and tab.texts(css(".played strong")) == ["+8", "+8"]
  expect tab.texts(css(".yours dl .line"))[1] == "Best that Pip knows CORK 7"
  expect tab.texts(css(".notebook .known li")) == ["exit", "cork"]
}

test "a coarse word isn't revealed as the best when another scores as much" {
  tab = open_rows(:pip, "sexuirl", "onatnmt")
  tab.click("Build the fence")
  expect tab.has_text(css(".outcome"), "Pip took the sunny side")
  pass(tab)
  expect letters(tab, ".theirs") == "SIX" and tab.texts(css(".played strong")) == ["+0", "+7"]
  expect tab.texts(css(".theirs dd")) == ["SIX 7"]
}

test "a coarse word that ties with the best is named only if the player played it" {
  (word, shown) = each(("sex", "★ Best word there SEX 7"), ("", "Best word there SIX 7"))
  tab = open_saved(:pip, rows("sexiqjj", "onatnmt"), :spelling(level, :sunny), [])
  play_or_pass(tab, word)
  expect best_on_your_side(tab) == shown
}

test "a coarse word that beats all others is revealed, but isn't written down as found" {
  tab = open_rows(:pip, "cocknnu", "ealistr")
  tab.click("Build the fence")
  expect tab.has_text(css(".outcome"), "Pip took the sunny side")
  pass(tab)
  expect letters(tab, ".theirs") == "CON" and tab.texts(css(".played strong")) == ["+0", "+4"]
  expect tab.texts(css(".theirs dd")) == ["COCK 8"]
  expect tab.texts(css(".notebook li")) == ["con", "ails", "realist"]
}

test "a coarse word isn't written down as missed, whether it was played or only revealed" {
  tab = open_saved(:quince, rows("cocknnu", "ealistr"), :spelling(level, :sunny), [])
  if each(true, false) { play_word(tab, "cock") } else { pass(tab) }
  expect tab.texts(css(".yours dd")) == ["COCK 8", "none"]
  expect tab.texts(css(".notebook li")) == ["realist"]
}

test "a saved round in which a neighbor played a coarse word stands" {
  lawn = rows("cockrta", "uelnsin")
  played = Round(Dictionary(list("cock"), []), :pip, lawn, level, :shady, Play {})
  tab = open_saved(:pip, lawn, :revealed(played), List.filled(7, played))
  expect letters(tab, ".theirs") == "COCK" and totals(tab) == ["0", "64"]
  tab.click("End the season")
  expect tab.texts(css(".ledger strong.theirs")) == List.filled(8, "COCK 8")
  expect totals(tab) == ["0", "64"]
}
