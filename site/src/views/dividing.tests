import test_tabs { BrowserTab, css, open_tab, wait }
import ../helpers { lawn_points, open_phone, open_rows, play_first_round, play_word, press_lawn }

with test_tabs

// The first round goes to Pip, whose QUIZ beats ROAD by 12 to 5.
fn open_first_reveal() -> BrowserTab {
  tab = open_rows(:pip, "orchard", "quizeat")
  tab.click("Build the fence")
  play_word(tab, "road")
  tab
}

test "unused apples stay, more fall, and the neighbor builds the next fence" {
  tab = open_first_reveal()
  tab.click("Next round")
  letters = tab.texts(css(".garden .letter"))
  expect letters.size == 14 and letters[..6].join("") == "CHREAT"
  expect tab.is_visible("Round 2 of 8") and tab.texts(css(".total strong")) == ["5", "12"]
  expect tab.count(css(".pip.lost")) == 1 and tab.count(css(".pip.unplayed")) == 7
  expect tab.is_focused(css("h2", text: "Pick a side")) and not tab.is_visible("Build the fence")
}

test "the player gets the side that they pick" {
  side = each(Side.all)
  tab = open_first_reveal()
  tab.click("Next round")
  offered = tab.texts(css(".side-card.{side.name} .letter"))
  tab.click(css("button.{side.name}"))
  expect tab.texts(css(".rack .letter")) == offered
  expect tab.texts(css(".gate.{side.name}")) == ["You"]
  expect tab.is_visible(
    "You took the {side.name} side, and left Pip the {side.opposite().name} side."
  )
  expect tab.value("Your word") == ""
}

test "a side can be picked on the lawn, where the neighbor's fence can't be dragged" {
  set_time_limit(120s)
  tab = open_first_reveal()
  tab.click("Next round")
  wait(2s)
  built = tab.attribute(css(".fence"), "transform")
  tab.drag(css(".gate.sunny"), css(".gate.shady"))
  expect tab.attribute(css(".fence"), "transform") == built and tab.is_visible("Pick a side")

  tab.click(css(".gate.shady"))
  expect tab.texts(css(".gate.shady")) == ["You"]
}

test "a reload in the middle of a round doesn't take a move back" {
  tab = open_rows(:pip, "orchard", "quizeat")
  tab.click("Build the fence")
  tab.reload()
  expect tab.texts(css(".rack .letter")).join("") == "ACDHORR"
  expect tab.attribute(css(".fence"), "transform") == "rotate(0) translate(0 0)"
}

test "pressing an apple, the fence or the grass takes no side, and leaves what's typed" {
  set_time_limit(120s)
  is_touch = each(true, false)
  tab = if is_touch { open_phone(375, 667) } else { open_tab("/") }
  play_first_round(tab)
  tab.click("Next round")
  expect tab.has_text(css(".turn"), "press its “Take it” card, or its sun or cloud at the hedge")
  tab.type("A word to jot down", "TE")
  wait(2s)
  grass = lawn_points(tab, css(".gate")).map(((x, y)) => (x * 0.85, y * 0.85))
  for (x, y) in lawn_points(tab, css(".garden .skin, .grab, .post")) + grass {
    press_lawn(tab, x, y, is_touch)
    expect tab.is_visible("Pick a side") and tab.value("A word to jot down") == "TE"
  }

  (target, rack) = each((css(".gate.shady"), "DEEHIRS"), (css("button.sunny"), "AADLSTW"))
  if is_touch { tab.tap(target) } else { tab.click(target) }
  expect tab.texts(css(".rack .letter")).join("") == rack
}

test "on a phone, the warning about a lopsided fence is on the screen with the button" {
  set_time_limit(120s)
  tab = open_rows(:pip, "orchard", "quizeat")
  tab.resize(375, 667)
  tab.point_at(css(".garden"), -100.0, 215.0)
  tab.pointer_down()
  tab.point_at(css(".garden"), 100.0, 215.0)
  tab.pointer_up()
  warning = tab.bounding_box(css(".warning"))
  expect tab.bounding_box("Build the fence").y < 667.0
  expect warning.y + warning.height < 667.0
}
