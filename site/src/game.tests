// A fence that's being placed, or a word that's being spelled, waits until it's played.
import test_tabs { BrowserTab, css, open_tab }
import ./helpers { open_rows, pass, settle_fence }
import ./rules/neighbors { Neighbor }

with test_tabs

fn planned(tab: BrowserTab) -> (Text, Text) { (tab.value("Turn"), tab.value("Slide")) }

test "a planned fence stays on its own lawn during a visit elsewhere" {
  tab = open_rows(:pip, "orchard", "quizeat")
  tab.type("Slide", "35")
  tab.click("Bella")
  expect planned(tab) == ("-20", "0")

  tab.type("Turn", "77")
  tab.click("Pip")
  expect planned(tab) == ("0", "35")
}

test "a half-typed word outlasts a visit and a reload, and spends the apples that were picked" {
  tab = open_rows(:pip, "orchard", "quizeat")
  tab.click("Build the fence")
  tab.type("Your word", "ca")
  tab.click(css(".apple[data-id='5'] .skin"))
  tab.click("Bella")
  tab.click("Pip")
  tab.reload()
  expect tab.value("Your word") == "car"
  tab.click("Play word")
  expect tab.count(css(".spent[data-id='5']")) == 1 and tab.count(css(".spent[data-id='1']")) == 0
}

test "a guess in another tab leaves a half-typed word alone" {
  tab = open_rows(:pip, "orchard", "quizeat")
  settle_fence(tab)
  pass(tab)
  tab.click("Next round")
  settle_fence(tab)
  tab.type("Your word", "orch")

  other = open_tab("/")
  other.type(css("select"), "have no S in them")
  other.click("Try this hunch")
  expect tab.is_disabled(css("select")) and tab.value("Your word") == "orch"
}

test "a newcomer's first fence, and the lawn that it was planned on, outlast a reload" {
  tab = open_tab("/")
  letters = tab.texts(css(".garden .letter"))
  tab.type("Turn", "77")
  tab.reload()
  expect planned(tab) == ("77", "0") and tab.texts(css(".garden .letter")) == letters
}

type Host = Neighbor where it is :pip | :bella
type Mark = Int where 1 <= it <= 26
type MoveCount = Int where 1 <= it <= 7

type Step = begin(Mark) | play(MoveCount) | visit(Host) | visit_in_other_tab(Host) | reload

fn is_spelling(tab: BrowserTab) -> Bool { tab.count(css("#word")) == 1 }

// Slides the fence or types a letter, whichever the turn allows, and returns what should show.
fn begin(tab: BrowserTab, mark: Mark) -> Text {
  if tab.is_visible("Build the fence") {
    tab.type("Slide", "{mark}")
    "{mark}"
  } else if is_spelling(tab) {
    letter = "abcdefghijklmnopqrstuvwxyz"[mark - 1..mark]
    tab.type("Your word", letter)
    letter
  } else {
    ""
  }
}

fn begun(tab: BrowserTab) -> Text {
  if is_spelling(tab) { return tab.value("Your word") }
  if tab.is_visible("Build the fence") and tab.value("Slide") != "0" { return tab.value("Slide") }
  ""
}

fn play_on(tab: BrowserTab) {
  if is_spelling(tab) {
    pass(tab)
  } else if tab.count(css(".turn .move")) == 1 {
    tab.click(css(".turn .move"))
  } else {
    settle_fence(tab)
  }
}

test "each lawn shows just what was begun on it since its last move, whatever came between" (
  steps: [Step; 10],
) {
  set_time_limit(120s)
  tab = open_rows(:pip, "orchard", "quizeat")
  other = open_tab("/")
  var host = Neighbor.pip, expected = Map<Neighbor, Text>()
  for step in steps {
    match step {
      :begin(mark) => expected[host] = begin(tab, mark)
      :play(count) => {
        for _ in 0..count { play_on(tab) }
        expected[host] = ""
      }
      :visit(neighbor) | :visit_in_other_tab(neighbor) => {
        (if step is :visit(_) { tab } else { other }).click(
          css(".lane .name", text: neighbor.title)
        )
        host = neighbor
      }
      :reload => tab.reload()
    }

    expect begun(tab) == (expected.get(host) else "")
  }
}
