import test_tabs { css, wait }
import ../helpers {
  drawn_fence, lawn_points, letters, open_device, open_first_reveal, play_first_round, press_at,
  totals,
}

with test_tabs

// The first round goes to Pip, whose QUIZ beats ROAD by 12 to 5.
test "unused apples stay, more fall, and the neighbor builds the next fence" {
  tab = open_first_reveal("road")
  tab.click("Next round")
  lawn = letters(tab, ".garden")
  expect lawn.size == 14 and lawn.starts_with("CHREAT")
  expect tab.is_visible("Round 2 of 8") and totals(tab) == ["5", "12"]
  expect tab.count(css(".pip.lost")) == 1 and tab.count(css(".pip.unplayed")) == 7
  expect tab.is_focused(css("h2", text: "Pick a side")) and not tab.is_visible("Build the fence")
}

test "the player gets the side that they pick" {
  side = each(Side.all)
  tab = open_first_reveal("road")
  tab.click("Next round")
  offered = tab.texts(css(".side-card.{side.name} .letter"))
  tab.click(css("button.{side.name}"))
  expect tab.texts(css(".rack .letter")) == offered
  expect tab.texts(css(".gate.{side.name}")) == ["You"]
  expect tab.is_visible(
    "You took the {side.name} side, and left Pip the {side.opposite().name} side."
  )
  expect tab.value("Your word") == ""
}

test "a side can be picked on the lawn, where the neighbor's fence can't be dragged" {
  set_time_limit(120s)
  tab = open_first_reveal("road")
  tab.click("Next round")
  wait(2s)
  built = drawn_fence(tab)
  tab.drag(css(".gate.sunny"), css(".gate.shady"))
  expect drawn_fence(tab) == built and tab.is_visible("Pick a side")

  tab.click(css(".gate.shady"))
  expect tab.texts(css(".gate.shady")) == ["You"]
}

test "pressing an apple, the fence or the grass takes no side, and leaves what's typed" {
  set_time_limit(120s)
  is_touch = each(true, false)
  tab = open_device(is_touch)
  play_first_round(tab)
  tab.click("Next round")
  expect tab.has_text(css(".turn"), "press its “Take it” card, or its sun or cloud at the hedge")
  tab.type("A word to jot down", "TE")
  wait(2s)
  grass = lawn_points(tab, css(".gate")).map(((x, y)) => (x * 0.85, y * 0.85))
  for (x, y) in lawn_points(tab, css(".garden .skin, .grab, .post")) + grass {
    press_at(tab, css(".garden"), x, y, is_touch)
    expect tab.is_visible("Pick a side") and tab.value("A word to jot down") == "TE"
  }

  (target, rack) = each((css(".gate.shady"), "DEEHIRS"), (css("button.sunny"), "AADLSTW"))
  if is_touch { tab.tap(target) } else { tab.click(target) }
  expect letters(tab, ".rack") == rack
}
