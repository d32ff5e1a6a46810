import test_tabs { css }
import ../helpers { letters, open_rows, open_saved, pass, play_or_pass, settle_fence, totals }
import ../rules/dictionary { built_in }
import ../rules/helpers as lawns { level, rows }
import ../rules/models { slow_best_word, slow_score }
import ../rules/round { Round, gather }

with test_tabs

fn cell(word: Str) -> Text {
  if word.is_empty() { "no word" } else { "{word.upper_ascii()} {slow_score(word)}" }
}

test "a season is won, and its totals and its ledger match what was played" {
  set_time_limit(120s)
  tab = open_rows(:pip, "orchard", "quizeat")
  var cells = List<Text>(), yours = 0, theirs = 0, possible = 0
  var your_apples = 0, their_apples = 0
  for round in 1..=8 {
    expect tab.is_visible("Round {round} of 8")
    expect tab.is_visible("Build the fence") == (round % 2 == 1)
    settle_fence(tab)
    best = slow_best_word(letters(tab, ".rack").lower_ascii())
    their_best = slow_best_word(letters(tab, ".apple:not(.pickable)").lower_ascii())

    // One pass makes the points that were found differ from the points that were there.
    word = if round == 3 { "" } else { best }
    play_or_pass(tab, word)
    their_word = letters(tab, ".theirs").lower_ascii()
    cells += [cell(word), "Best: {cell(best)}", cell(their_word), "Best: {cell(their_best)}"]
    yours += slow_score(word)
    theirs += slow_score(their_word)
    your_apples += word.size
    their_apples += their_word.size
    possible += slow_score(best)
    expect totals(tab) == ["{yours}", "{theirs}"]
    tab.click(if round < 8 { "Next round" } else { "End the season" })
  }

  expect tab.texts(css(".ledger strong, .ledger small")) == cells
  expect (tab.count(css(".plan .yours")), tab.count(css(".plan .theirs")))
    == (your_apples, their_apples)
  expect tab.attribute(css("tbody tr:first-child .plan path"), "transform")
    == "rotate(0) translate(0 0)"
  expect tab.is_visible("You win the season by {yours - theirs}")
  expect tab.texts(css(".summary")) == [
    "You found {yours} of the {possible} points that lay on your sides. Your finest word was ORCHARD.",
  ]
  expect tab.is_visible("You’ve won 1 of 1 season against Pip.")

  tab.click("Call on Captain Rook")
  expect tab.is_visible("Round 1 of 8") and tab.texts(css(".who h2")) == ["Captain Rook"]
  tab.click(css(".lane .name", text: "Pip"))
  tab.click("Play another season")
  expect totals(tab) == ["0", "0"] and tab.count(css(".lane .rosette")) == 1
}

test "a season of passes is lost, and wins no rosette" {
  set_time_limit(120s)
  tab = open_rows(:odile, "orchard", "quizeat")
  for round in 1..=8 {
    settle_fence(tab)
    pass(tab)
    tab.click(if round < 8 { "Next round" } else { "End the season" })
  }

  expect tab.is_visible("Odile wins the season by {totals(tab)[1]}")
  expect tab.is_visible("You’ve won 0 of 1 season against Odile.")
  expect tab.count(css(".rosette")) == 0
}

test "a tied season says so, and isn't counted as a win" {
  lawn = rows("orchard", "lawniuu")
  play = gather("lawn", lawn.apples_on(level, :shady)) else panic("LAWN is there")
  tab = open_saved(
    :pip,
    lawn,
    :over,
    List.filled(8, Round(built_in, :pip, lawn, level, :shady, play)),
  )
  expect totals(tab) == ["48", "48"] and tab.is_visible("The season is a tie")
  expect tab.is_visible("You’ve won 0 of 1 season against Pip.")
  expect tab.count(css(".rosette")) == 0 and not tab.is_visible("Call on Captain Rook")
}

test "beating the last neighbor leaves just a rematch, which keeps the rosette and the habit" {
  lawn = rows("chadorn", "quizeat")
  play = gather("anchor", lawn.apples_on(level, :sunny)) else panic("ANCHOR is there")
  won = Round(built_in, :quince, lawn, level, :sunny, play)
  tab = open_saved(:quince, lawn, :over, List.filled(8, won), is_solved: true)
  expect tab.texts(css(".ledger strong.theirs")) == List.filled(8, "QUIET 11")
  expect totals(tab) == ["96", "88"] and tab.texts(css(".turn button")) == ["Play another season"]

  tab.click("Play another season")
  expect totals(tab) == ["0", "0"] and tab.count(css("[aria-selected='true'] .rosette")) == 1
  expect tab.texts(css(".eyed")) == ["Dr. Quince’s pick"]
}
