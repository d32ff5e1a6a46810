import test_tabs { BrowserTab, css }
import ../helpers {
  letters, open_first_reveal, open_rows, pass, pass_next_round, play_word, totals, try_hunch,
}
import ../rules/fence { Side }
import ../rules/neighbors { Neighbor }

with test_tabs

test "there's no hunch to try until a round has been played" {
  tab = open_rows(:pip, "orchard", "quizeat")
  expect tab.count(css("select")) == 0
  tab.click("Build the fence")
  play_word(tab, "chord")
  expect tab.count(css("select")) == 1
}

test "the notebook lists what this neighbor found and missed" {
  tab = open_first_reveal("chord")
  expect tab.texts(css(".known li")) == ["quiz", "arch"]
  expect tab.texts(css(".missed li")) == ["chord", "orchard"]
  tab.click("Bella")
  expect tab.count(css(".notebook li")) == 0
}

test "a wrong hunch uses up the round's guess, even after a reload" {
  tab = open_first_reveal("chord")
  try_hunch(tab, "have no S in them")
  tab.reload()
  expect tab.is_disabled(css("select")) and not tab.is_visible("Try this hunch")
  expect tab.is_visible(
    "No, it isn't that they have no S in them. Guess again after another round."
  )

  pass_next_round(tab)
  try_hunch(tab, "have four letters or fewer")
  expect tab.is_visible("Pip knows only words that have four letters or fewer.")
}

test "once the habit is known, the side that the neighbor would take is marked, and it's right" {
  set_time_limit(120s)
  turn = each("-20", "160", "70")
  tab = open_first_reveal("chord")
  pass_next_round(tab)
  tab.click("Next round")
  tab.type("Turn", turn)
  expect tab.count(css(".eyed")) == 0

  try_hunch(tab, "have four letters or fewer")
  expect tab.texts(css(".eyed")) == ["Pip’s pick"]
  eyed = if tab.count(css(".side-card.sunny .eyed")) == 1 { "sunny" } else { "shady" }
  expect tab.count(css(".gate.{eyed} .face")) == 1
  tab.click("Build the fence")
  expect tab.has_text(css(".outcome"), "Pip took the {eyed} side")
}

fn eyed_sides(tab: BrowserTab) -> List<Side> {
  Side.all.filter(side => tab.count(css(".side-card.{side.name} .eyed")) == 1)
}

// Someone who knew every word would take ORCHARD over QUIZ, and so would Dr. Quince.
test "the marked side goes by the neighbor's own words, and follows the fence as it turns" {
  (neighbor, wanted) = each((Neighbor.pip, Side.shady), (Neighbor.quince, Side.sunny))
  tab = open_rows(neighbor, "orchard", "quizeat", is_solved: true)
  expect eyed_sides(tab) == [wanted]
  tab.type("Turn", "-180")
  expect eyed_sides(tab) == [wanted.opposite()]
  tab.click("Build the fence")
  expect tab.has_text(css(".outcome"), "{neighbor.title} took the {wanted.opposite().name} side")
}

test "knowing one neighbor's habit shows nothing of another's pick, or of a fence that it built" {
  tab = open_rows(:pip, "orchard", "quizeat", is_solved: true)
  tab.click("Bella")
  expect eyed_sides(tab) == [] and tab.count(css(".gate .face")) == 0
  tab.click("Pip")
  expect tab.count(css(".gate .face")) == 1
  tab.click("Build the fence")
  pass(tab)
  tab.click("Next round")
  expect tab.count(css(".gate .face")) == 0
}

test "the neighbor remarks on each round, and just a wrong hunch stays crossed off in the next" {
  tab = open_rows(:pip, "chadorn", "quizeat")
  tab.click("Build the fence")
  play_word(tab, "anchor")
  expect tab.texts(css(".remark")) == ["“Hey, we got the same!”"]
  try_hunch(tab, "have no S in them")
  expect tab.is_focused(css("h2", text: "Your notebook"))

  tab.click("Next round")
  tab.click(css("button.sunny"))
  play_word(tab, "salad")
  expect letters(tab, ".theirs") == "DISH" and totals(tab) == ["20", "18"]
  expect tab.texts(css(".remark")) == ["“No fair. Your turn to lose next time.”"]
  expect tab.is_enabled(css("select")) and tab.count(css("option[disabled]")) == 1
  expect tab.attribute(css("option[disabled]"), "value") == "without_s"
}
