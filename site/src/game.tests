// A fence that's being placed, or a word that's being spelled, waits until it's played.
import test_tabs { BrowserTab, css, open_tab }
import ./helpers { open_rows, pass, settle_fence }

with test_tabs

fn planned(tab: BrowserTab) -> (Text, Text) { (tab.value("Turn"), tab.value("Slide")) }

test "a planned fence stays on its own lawn during a visit elsewhere" {
  tab = open_rows(:pip, "orchard", "quizeat")
  tab.type("Slide", "35")
  tab.click("Bella")
  expect planned(tab) == ("-20", "0")

  tab.type("Turn", "77")
  tab.click("Pip")
  expect planned(tab) == ("0", "35")
}

test "a half-typed word outlasts a visit and a reload, and spends the apples that were picked" {
  tab = open_rows(:pip, "orchard", "quizeat")
  tab.click("Build the fence")
  tab.type("Your word", "ca")
  tab.click(css(".apple[data-id='5'] .skin"))
  tab.click("Bella")
  tab.click("Pip")
  tab.reload()
  expect tab.value("Your word") == "car"
  tab.click("Play word")
  expect tab.count(css(".spent[data-id='5']")) == 1 and tab.count(css(".spent[data-id='1']")) == 0
}

test "a guess in another tab leaves a half-typed word alone" {
  tab = open_rows(:pip, "orchard", "quizeat")
  settle_fence(tab)
  pass(tab)
  tab.click("Next round")
  settle_fence(tab)
  tab.type("Your word", "orch")

  other = open_tab("/")
  other.type(css("select"), "have no S in them")
  other.click("Try this hunch")
  expect tab.is_disabled(css("select")) and tab.value("Your word") == "orch"
}

test "a newcomer's first fence, and the lawn that it was planned on, outlast a reload" {
  tab = open_tab("/")
  letters = tab.texts(css(".garden .letter"))
  tab.type("Turn", "77")
  tab.reload()
  expect planned(tab) == ("77", "0") and tab.texts(css(".garden .letter")) == letters
}
