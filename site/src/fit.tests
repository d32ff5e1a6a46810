// Whatever is played, the page fits the window's width, and nothing runs out of its card.
import test_tabs { BrowserTab, css }
import ./helpers {
  garden, jot_down, jotting, letters, open_first_reveal, open_rows, open_saved, pass,
  pass_next_round, spills, widths,
}
import ./rules/dictionary { built_in }
import ./rules/helpers as lawns { along_the_hedge, passed_round, rows }
import ./rules/neighbors { Neighbor }
import ./rules/round { Play, Round, gather }

with test_tabs

test "each step of a round fits a small phone" {
  set_time_limit(120s)
  tab = open_rows(:captain, "orchard", "quizeat")
  tab.resize(340, 700)
  for step in ["Build the fence", "Pass", "Score nothing", "Next round", css("button.sunny")] {
    expect not tab.overflows_horizontally(css("html"))
    tab.click(step)
  }
}

test "the reveal fits a neighbor's word of eight letters" {
  set_time_limit(120s)
  tab = open_rows(:quince, "orchard", "quizeat")
  tab.type("Slide", "220")
  tab.click("Build the fence")
  pass(tab)
  expect letters(tab, ".theirs") == "ACQUIRED"
  expect spills(tab) == []
}

test "the reveal fits the player's word of seven letters" {
  set_time_limit(120s)
  tab = open_first_reveal("orchard")
  expect spills(tab) == []
}

// Every apple is as wide as any other, but as text, no word is wider than WORMWOOD. Captain Rook
// has the longest name.
test "the rack and the reveal fit the widest words, whose apples can still be read" {
  set_time_limit(120s)
  word = each("swords", "wormwood")
  tab = open_saved(:captain, rows("wormwoo", "dstechs"), :spelling(along_the_hedge, :sunny), [])
  tab.type("Your word", word)
  expect spills(tab) == []
  tab.click("Play word")
  expect spills(tab) == []

  tab.resize(320, 700)
  apples = tab.bounding_boxes(css(".yours .small-apple"))
  expect apples.size == word.size and apples.all(apple => apple.width >= 24.0)
}

test "a side with all fourteen apples fits, whoever built the fence" {
  set_time_limit(120s)
  tab = open_rows(:captain, "orchard", "quizeat")
  tab.type("Slide", "220")
  expect tab.count(css(".sunny .small-apple")) == 14 and spills(tab) == []

  lawn = rows("orchard", "quizeat")
  passed = passed_round(:captain, lawn, fence: along_the_hedge)
  offered = open_saved(:captain, lawn, :choosing(along_the_hedge), [passed])
  expect offered.count(css(".sunny .small-apple")) == 14 and spills(offered) == []
}

test "the ledger fits a season of passes" {
  set_time_limit(120s)
  tab = open_first_reveal("", neighbor: :odile)
  for _ in 2..=8 { pass_next_round(tab) }
  tab.click("End the season")
  tab.resize(360, 700)
  expect tab.bounding_box(css("table")).width <= tab.bounding_box(css(".ledger")).width
}

test "the ledger fits a season of the widest words" {
  set_time_limit(120s)
  neighbor = each(Neighbor.captain, :quince)
  lawn = rows("wormwoo", "dstechk")
  play = gather("wormwood", lawn.apples) else panic("WORMWOOD is there")
  won = Round(built_in, neighbor, lawn, along_the_hedge, :sunny, play)
  lost = Round(built_in, neighbor, lawn, along_the_hedge, :shady, Play {})
  tab = open_saved(neighbor, lawn, :over, [won, lost, won, lost, won, lost, won, lost])
  expect tab.has_text(css(".ledger"), "WORMWOOD") and spills(tab) == []

  // A table that's too wide scrolls inside its sheet, and hides a column without spilling.
  var scrolls_at = List<Int>()
  for width in widths {
    tab.resize(width, 700)
    if tab.bounding_box(css("table")).width > tab.bounding_box(css(".ledger h2")).width + 0.5 {
      scrolls_at.push(width)
    }
  }

  expect scrolls_at == []
}

fn depth_in_card(tab: BrowserTab, target: Str) -> F64 {
  tab.bounding_box(target).y - tab.bounding_box(css(".turn")).y
}

// Whoever scrolls down to the button has then seen the warning, however short the window is.
test "the warning comes just before the button, and doesn't move the slider that brought it on" {
  set_time_limit(120s)
  tab = open_rows(:captain, "orchard", "quizeat")
  var misplaced_at = List<Int>(), slider_moves_at = List<Int>()
  for width in widths {
    tab.resize(width, 700)
    tab.type("Slide", "0")
    slider = depth_in_card(tab, "Slide")
    tab.type("Slide", "220")
    if not depth_in_card(tab, "Slide").is_near(slider, 0.5) { slider_moves_at.push(width) }

    warning = tab.bounding_box(css(".warning"))
    gap = tab.bounding_box("Build the fence").y - warning.y - warning.height
    if not 0.0 <= gap <= 16.0 { misplaced_at.push(width) }
  }

  expect (misplaced_at, slider_moves_at) == ([], [])
}

test "the widest jottings fit, clear of the lawn and of their crosses" {
  set_time_limit(120s)
  tab = open_rows(:captain, "wormwoo", "dstechs", is_solved: each(false, true))
  jot_down(tab, "wormwood smoothed scooted swords worm wood")
  expect tab.count(css(".slip")) == 6 and spills(tab) == []
  for width in widths {
    tab.resize(width, 700)
    lawn = tab.bounding_box(garden)
    expect not tab.bounding_boxes(css(".slip")).any(slip => slip.overlaps(lawn))
    cross = tab.bounding_boxes(css(".remove svg"))[0]
    word = tab.bounding_box(jotting("WORMWOOD"))
    expect cross.y + cross.height / 4.0 >= word.y + word.height
  }
}
