// The look back, as the page shows it after a round.
import test_tabs { BrowserTab, css }
import ./helpers {
  drawn_fence, jot_down, letters, open_first_reveal, open_rows, pass_next_round, play_word, saves,
  totals,
}
import ./rules/neighbors { Neighbor }

with test_tabs

fn look_back(tab: BrowserTab) -> List<Text> { tab.texts(css(".look-back")) }

test "the better fence is shown on the full lawn, with both words and both leads" {
  tab = open_first_reveal("orchard")
  expect look_back(tab) == ["With your words, your fence has a lead of 4."]
    and tab.count(css(".spent")) == 11
  tab.click("Show a better fence")
  expect look_back(tab) == ["This fence has a lead of 9, and yours 4."]
  expect letters(tab, ".yours") == "ACDHOQRR" and letters(tab, ".theirs") == "AEITUZ"
  expect tab.texts(css(".turn dd")) == ["ORCHARD 16", "ZIT 7"]
  expect tab.count(css(".garden .apple")) == 14 and tab.count(css(".spent")) == 0

  expect tab.is_focused("Show my fence")
  tab.click("Show my fence")
  expect drawn_fence(tab) == "rotate(0) translate(0 0)" and tab.count(css(".spent")) == 11
  expect tab.is_visible("You win the round by 4")
}

test "looking back changes nothing, and the player can go straight on" {
  tab = open_first_reveal("orchard")
  before = saves(tab)
  tab.click("Show a better fence")
  expect saves(tab) == before and totals(tab) == ["16", "12"]
  expect tab.texts(css(".known li")) == ["quiz", "arch"]

  tab.click("Next round")
  for id in 0..14 {
    expect tab.count(css(".apple[data-id='{id}']")) == Int(id >= 11)
  }

  expect tab.is_visible("Pick a side") and totals(tab) == ["16", "12"]
}

test "building the fence that's drawn gives the sides and the word that were shown" {
  (neighbor, jottings, word) = each((Neighbor.pip, "", "orchard"), (Neighbor.bella, "quiz", "quiz"))
  tab = open_first_reveal("orchard", neighbor: neighbor, jottings: jottings)
  tab.click("Show a better fence")
  numbers = drawn_fence(tab).replace("rotate(", "").replace(") translate(0", "")
  [angle, offset] = numbers.replace(")", "").words().list().filter_map(it => it.to_int()) else {
    panic("a fence has an angle and an offset")
  }

  (yours, gates) = (letters(tab, ".yours"), tab.texts(css(".gate")))
  theirs = tab.texts(css(".theirs dd b")).join("")

  again = open_rows(neighbor, "orchard", "quizeat")
  again.type("Turn", "{(angle + 180) % 360 - 180}")
  again.type("Slide", "{offset}")
  again.click("Build the fence")
  expect letters(again, ".rack") == yours and again.texts(css(".gate")) == gates
  play_word(again, word)
  expect letters(again, ".theirs") == theirs
  expect look_back(again)[0].starts_with("No fence does better")
}

test "the same fence is shown after a reload, and only when it's asked for" {
  tab = open_first_reveal("", jottings: "orchard quiz tea")
  tab.click("Show a better fence")
  expect look_back(tab) == ["This fence has a lead of 9, and yours 4."]
  shown = drawn_fence(tab)
  tab.reload()
  expect drawn_fence(tab) == "rotate(0) translate(0 0)"
  tab.click("Show a better fence")
  expect drawn_fence(tab) == shown and totals(tab) == ["0", "12"]

  for _ in 0..2 { pass_next_round(tab) }

  expect tab.is_visible("Round 3 of 8") and not tab.is_visible("Show my fence")
}

test "the reveal says when no fence does better" {
  tab = open_first_reveal("orchard", neighbor: :bella)
  expect look_back(tab) == ["No fence does better with your words. Yours has a lead of 5."]
  expect not tab.is_visible("Show a better fence")
}

test "a jotting can give a better fence, on which the neighbor has no word" {
  tab = open_first_reveal("orchard", neighbor: :bella, jottings: "quiz")
  tab.click("Show a better fence")
  expect look_back(tab) == ["This fence has a lead of 12, and yours 5."]
  expect letters(tab, ".yours.shady") == "AEIOQUZ" and letters(tab, ".theirs.sunny") == "ACDHRRT"
  expect tab.texts(css(".turn dd")) == ["QUIZ 12", "none"]
  expect tab.texts(css(".gate.shady")) == ["You"] and tab.count(css(".gate.sunny .face")) == 1
}

test "there's no look back after a pass with nothing jotted" {
  tab = open_first_reveal("")
  expect look_back(tab) == [] and not tab.is_visible("Show a better fence")
}

test "a round goes just the same with jottings and a look back as without" {
  var games = List<Text?>()
  for words in ["", "orchard quiz adze zit"] {
    tab = open_rows(:pip, "orchard", "quizeat")
    jot_down(tab, words)
    tab.click("Build the fence")
    play_word(tab, "road")
    if not words.is_empty() { tab.click("Show a better fence") }
    tab.click("Next round")
    games.push(tab.stored(:local, "orchard"))
    tab.close()
  }

  expect games[0] is not none and games[0] == games[1]
}
