// A fence that's being placed, or a word that's being spelled, waits until it's played.
import random
import test_tabs { BrowserTab, css, open_tab }
import ./helpers {
  drawn_fence, jot_down, jotted, jotted_words, letters, open_first_reveal, open_rows, open_saved,
  open_spelling, pass, play_word, settle_fence, try_hunch,
}
import ./rules/helpers as lawns { level, passed_round, rows }
import ./rules/models { slow_best_word }

with test_tabs

fn planned(tab: BrowserTab) -> (Text, Text) { (tab.value("Turn"), tab.value("Slide")) }

test "a planned fence stays on its own lawn during a visit elsewhere" {
  tab = open_rows(:pip, "orchard", "quizeat")
  tab.type("Slide", "35")
  tab.click("Bella")
  expect planned(tab) == ("-20", "0")

  tab.type("Turn", "77")
  tab.click("Pip")
  expect planned(tab) == ("0", "35")
}

test "a half-typed word outlasts a visit and a reload, and spends the apples that were picked" {
  tab = open_spelling()
  tab.type("Your word", "ca")
  tab.click(css(".apple[data-id='5'] .skin"))
  tab.click("Bella")
  tab.click("Pip")
  tab.reload()
  expect tab.value("Your word") == "car"
  tab.click("Play word")
  expect tab.count(css(".spent[data-id='5']")) == 1 and tab.count(css(".spent[data-id='1']")) == 0
}

test "a guess in another tab leaves a half-typed word alone" {
  tab = open_first_reveal("")
  tab.click("Next round")
  settle_fence(tab)
  tab.type("Your word", "orch")

  other = open_tab("/")
  try_hunch(other, "have no S in them")
  expect tab.is_disabled(css("select")) and tab.value("Your word") == "orch"
}

test "a newcomer's first fence, and the lawn that it was planned on, outlast a reload" {
  tab = open_tab("/")
  seen = letters(tab, ".garden")
  tab.type("Turn", "77")
  tab.reload()
  expect planned(tab) == ("77", "0") and letters(tab, ".garden") == seen
}

fn is_spelling(tab: BrowserTab) -> Bool { tab.count(css("#word")) == 1 }

// Slides the fence or types a letter, whichever the turn allows, and returns what should show.
fn begin(tab: BrowserTab, mark: Int) -> Text {
  if tab.is_visible("Build the fence") {
    tab.type("Slide", "{mark}")
    "{mark}"
  } else if is_spelling(tab) {
    letter = "abcdefghijklmnopqrstuvwxyz"[mark - 1..mark]
    tab.type("Your word", letter)
    letter
  } else {
    ""
  }
}

fn begun(tab: BrowserTab) -> Text {
  if is_spelling(tab) { return tab.value("Your word") }
  if tab.is_visible("Build the fence") and tab.value("Slide") != "0" { return tab.value("Slide") }
  ""
}

fn play_on(tab: BrowserTab) {
  if is_spelling(tab) {
    pass(tab)
  } else if tab.count(css(".turn .move")) == 1 {
    tab.click(css(".turn .move"))
  } else {
    settle_fence(tab)
  }
}

test "each lawn shows just what was begun on it since its last move, whatever came between" {
  set_time_limit(120s)
  var rng = random.new(each(0..4))
  tabs = [open_rows(:pip, "orchard", "quizeat"), open_tab("/")]
  var host = Neighbor.pip, expected = Map<Neighbor, Text>()
  for _ in 0..50 {
    tab = tabs[rng.below(2)]
    match rng.below(8) {
      0..=2 => expected[host] = begin(tab, rng.between(1, 26))
      3..=4 => {
        for _ in 0..rng.between(1, 7) { play_on(tab) }
        expected[host] = ""
      }
      5..=6 => {
        host = if host == :pip { :bella } else { :pip }
        tab.click(css(".lane .name", text: host.title))
      }
      else => tab.reload()
    }

    for each_tab in tabs { expect begun(each_tab) == (expected.get(host) else "") }
  }
}

test "a fence can be placed and a word typed when the browser can't save them" {
  tab = open_rows(:pip, "orchard", "quizeat")
  tab.set_storage_full(true)
  tab.type("Slide", "35")
  tab.click("Build the fence")
  tab.type("Your word", "car")
  expect drawn_fence(tab) == "rotate(0) translate(0 35)"
  expect tab.texts(css("#verdict")) == ["CAR scores 4."]
}

test "the jottings that the next lawn can spell stay, with their own neighbor, through a reload" {
  tab = open_rows(:pip, "orchard", "quizeat")
  jot_down(tab, "ORCHARD QUIZ TEA")
  tab.click("Build the fence")
  pass(tab)
  tab.click("Next round")
  expect jotted_words(tab) == ["ORCHARD", "TEA"]
  tab.click("Bella")
  expect jotted_words(tab) == []
  tab.click("Pip")
  tab.reload()
  expect jotted_words(tab) == ["ORCHARD", "TEA"]

  tab.click("Remove TEA")
  jot_down(tab, "card")
  expect jotted_words(open_tab("/")) == ["ORCHARD", "CARD"]
}

test "a round goes just the same with jottings and a look back as without" {
  var games = List<Text?>()
  for words in ["", "orchard quiz adze zit"] {
    tab = open_rows(:pip, "orchard", "quizeat")
    jot_down(tab, words)
    tab.click("Build the fence")
    play_word(tab, "road")
    if not words.is_empty() { tab.click("Show a better fence") }
    tab.click("Next round")
    games.push(tab.stored(:local, "orchard"))
    tab.close()
  }

  expect games[0] is not none and games[0] == games[1]
}

test "a new season starts with no jottings" {
  lawn = rows("orchard", "vvwwkkq")
  passed = passed_round(:pip, lawn)
  tab = open_saved(:pip, lawn, :choosing(level), List.filled(7, passed))
  jot_down(tab, "car rod had oar")
  expect jotted(tab).size == 4
  settle_fence(tab)
  pass(tab)
  tab.click("End the season")
  expect jotted(tab) == []
  tab.click("Play another season")
  expect tab.is_visible("Place your fence") and jotted(tab) == []
}

test "words can be jotted when the browser can't save them" {
  tab = open_rows(:pip, "orchard", "quizeat")
  tab.set_storage_full(true)
  jot_down(tab, "tea orchard")
  tab.click("Build the fence")
  expect jotted(tab) == ["ORCHARD 16 sunny", "TEA 3 shady"]
}

test "a newcomer's first jotting outlasts a reload" {
  tab = open_tab("/")
  word = slow_best_word(letters(tab, ".garden").lower_ascii()).upper_ascii()
  jot_down(tab, word)
  tab.reload()
  expect jotted_words(tab) == [word]
}
