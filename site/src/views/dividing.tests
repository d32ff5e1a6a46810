import test_tabs { css }
import ../helpers { letters, open_first_reveal, totals }

with test_tabs

// The first round goes to Pip, whose QUIZ beats ROAD by 12 to 5.
test "unused apples stay, more fall, and the neighbor builds the next fence" {
  tab = open_first_reveal("road")
  tab.click("Next round")
  lawn = letters(tab, ".garden")
  expect lawn.size == 14 and lawn.starts_with("CHREAT")
  expect tab.is_visible("Round 2 of 8") and totals(tab) == ["5", "12"]
  expect tab.count(css(".pip.lost")) == 1 and tab.count(css(".pip.unplayed")) == 7
  expect tab.is_focused(css("h2", text: "Pick a side")) and not tab.is_visible("Build the fence")
}

test "the player gets the side that they pick" {
  side = each(Side.all)
  tab = open_first_reveal("road")
  tab.click("Next round")
  offered = tab.texts(css(".side-card.{side.name} .letter"))
  tab.click(css("button.{side.name}"))
  expect tab.texts(css(".rack .letter")) == offered
  expect tab.texts(css(".gate.{side.name}")) == ["You"]
  expect tab.is_visible(
    "You took the {side.name} side, and left Pip the {side.opposite().name} side."
  )
  expect tab.value("Your word") == ""
}
