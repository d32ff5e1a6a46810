// A fence that's being placed, or a word that's being spelled, waits until it's played.
import random
import test_tabs { BrowserTab, css, open_tab }
import ./helpers {
  letters, open_first_reveal, open_rows, open_spelling, pass, settle_fence, try_hunch,
}
import ./rules/neighbors { Neighbor }

with test_tabs

fn planned(tab: BrowserTab) -> (Text, Text) { (tab.value("Turn"), tab.value("Slide")) }

test "a planned fence stays on its own lawn during a visit elsewhere" {
  tab = open_rows(:pip, "orchard", "quizeat")
  tab.type("Slide", "35")
  tab.click("Bella")
  expect planned(tab) == ("-20", "0")

  tab.type("Turn", "77")
  tab.click("Pip")
  expect planned(tab) == ("0", "35")
}

test "a half-typed word outlasts a visit and a reload, and spends the apples that were picked" {
  tab = open_spelling()
  tab.type("Your word", "ca")
  tab.click(css(".apple[data-id='5'] .skin"))
  tab.click("Bella")
  tab.click("Pip")
  tab.reload()
  expect tab.value("Your word") == "car"
  tab.click("Play word")
  expect tab.count(css(".spent[data-id='5']")) == 1 and tab.count(css(".spent[data-id='1']")) == 0
}

test "a guess in another tab leaves a half-typed word alone" {
  tab = open_first_reveal("")
  tab.click("Next round")
  settle_fence(tab)
  tab.type("Your word", "orch")

  other = open_tab("/")
  try_hunch(other, "have no S in them")
  expect tab.is_disabled(css("select")) and tab.value("Your word") == "orch"
}

test "a newcomer's first fence, and the lawn that it was planned on, outlast a reload" {
  tab = open_tab("/")
  seen = letters(tab, ".garden")
  tab.type("Turn", "77")
  tab.reload()
  expect planned(tab) == ("77", "0") and letters(tab, ".garden") == seen
}

fn is_spelling(tab: BrowserTab) -> Bool { tab.count(css("#word")) == 1 }

// Slides the fence or types a letter, whichever the turn allows, and returns what should show.
fn begin(tab: BrowserTab, mark: Int) -> Text {
  if tab.is_visible("Build the fence") {
    tab.type("Slide", "{mark}")
    "{mark}"
  } else if is_spelling(tab) {
    letter = "abcdefghijklmnopqrstuvwxyz"[mark - 1..mark]
    tab.type("Your word", letter)
    letter
  } else {
    ""
  }
}

fn begun(tab: BrowserTab) -> Text {
  if is_spelling(tab) { return tab.value("Your word") }
  if tab.is_visible("Build the fence") and tab.value("Slide") != "0" { return tab.value("Slide") }
  ""
}

fn play_on(tab: BrowserTab) {
  if is_spelling(tab) {
    pass(tab)
  } else if tab.count(css(".turn .move")) == 1 {
    tab.click(css(".turn .move"))
  } else {
    settle_fence(tab)
  }
}

test "each lawn shows just what was begun on it since its last move, whatever came between" {
  set_time_limit(120s)
  var rng = random.new(each(0..4))
  tabs = [open_rows(:pip, "orchard", "quizeat"), open_tab("/")]
  var host = Neighbor.pip, expected = Map<Neighbor, Text>()
  for _ in 0..50 {
    tab = tabs[rng.below(2)]
    match rng.below(8) {
      0..=2 => expected[host] = begin(tab, rng.between(1, 26))
      3..=4 => {
        for _ in 0..rng.between(1, 7) { play_on(tab) }
        expected[host] = ""
      }
      5..=6 => {
        host = if host == :pip { :bella } else { :pip }
        tab.click(css(".lane .name", text: host.title))
      }
      else => tab.reload()
    }

    for each_tab in tabs { expect begun(each_tab) == (expected.get(host) else "") }
  }
}

test "a half-typed word doesn't follow the player to another neighbor" {
  tab = open_spelling()
  tab.click("Bella")
  tab.click("Build the fence")
  tab.type("Your word", "car")
  tab.click("Pip")
  expect tab.value("Your word") == ""
}
