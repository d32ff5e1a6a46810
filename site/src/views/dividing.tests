import test_tabs { BrowserTab, css, wait }
import ../helpers { open_rows, play_word }

with test_tabs

// The first round goes to Pip, whose QUIZ beats ROAD by 12 to 5.
fn open_first_reveal() -> BrowserTab {
  tab = open_rows(:pip, "orchard", "quizeat")
  tab.click("Build the fence")
  play_word(tab, "road")
  tab
}

test "unused apples stay, more fall, and the neighbor builds the next fence" {
  tab = open_first_reveal()
  tab.click("Next round")
  letters = tab.texts(css(".garden .letter"))
  expect letters.size == 14 and letters[..6].join("") == "CHREAT"
  expect tab.is_visible("Round 2 of 8") and tab.texts(css(".total strong")) == ["5", "12"]
  expect tab.count(css(".pip.lost")) == 1 and tab.count(css(".pip.unplayed")) == 7
  expect tab.is_focused(css("h2", text: "Pick a side")) and not tab.is_visible("Build the fence")
}

test "the player gets the side that they pick" {
  side = each(Side.all)
  tab = open_first_reveal()
  tab.click("Next round")
  offered = tab.texts(css(".side-card.{side.name} .letter"))
  tab.click(css("button.{side.name}"))
  expect tab.texts(css(".rack .letter")) == offered
  expect tab.texts(css(".gate.{side.name}")) == ["You"]
  expect tab.is_visible(
    "You took the {side.name} side, and left Pip the {side.opposite().name} side."
  )
  expect tab.value("Your word") == ""
}

test "a side can be picked on the lawn, where the neighbor's fence can't be dragged" {
  set_time_limit(120s)
  tab = open_first_reveal()
  tab.click("Next round")
  wait(2s)
  built = tab.attribute(css(".fence"), "transform")
  tab.drag(css(".gate.sunny"), css(".gate.shady"))
  expect tab.attribute(css(".fence"), "transform") == built and tab.is_visible("Pick a side")

  tab.click(css(".gate.shady"))
  expect tab.texts(css(".gate.shady")) == ["You"]
}

test "a reload in the middle of a round doesn't take a move back" {
  tab = open_rows(:pip, "orchard", "quizeat")
  tab.click("Build the fence")
  tab.reload()
  expect tab.texts(css(".rack .letter")).join("") == "ACDHORR"
  expect tab.attribute(css(".fence"), "transform") == "rotate(0) translate(0 0)"
}
