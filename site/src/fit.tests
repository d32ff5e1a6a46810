// Whatever is played, the page fits the window, and nothing runs out of its card.
import test_tabs { BrowserTab, css }
import ./helpers { open_rows, open_saved, pass, play_word }
import ./rules/dictionary { built_in }
import ./rules/fence { Fence }
import ./rules/helpers as lawns { rows }
import ./rules/neighbors { Neighbor }
import ./rules/round { Play, Round, gather }

with test_tabs

// Common screens, and the narrowest window of each layout in style.css.
const widths = [320, 340, 360, 736, 768, 992, 1024, 1152, 1280]

// On a lawn from `rows`, this leaves all fourteen apples on the sunny side.
const along_the_hedge = Fence { angle: 0, offset: 220 }

// Lists the widths at which the page or one of its cards is too narrow for what's in it.
fn spills(tab: BrowserTab) -> List<Int> {
  tab.set_reduced_motion(true)
  var found = List<Int>()
  for width in widths {
    tab.resize(width, 700)
    if tab.overflows_horizontally(css("html, .sheet, .side-card, .line, .pile")) {
      found.push(width)
    }
  }

  found
}

test "the reveal fits a neighbor's word of eight letters" {
  set_time_limit(120s)
  tab = open_rows(:quince, "orchard", "quizeat")
  tab.type("Slide", "220")
  tab.click("Build the fence")
  pass(tab)
  expect tab.texts(css(".theirs .letter")).join("") == "ACQUIRED"
  expect spills(tab) == []
}

test "the reveal fits the player's word of seven letters" {
  set_time_limit(120s)
  tab = open_rows(:pip, "orchard", "quizeat")
  tab.click("Build the fence")
  play_word(tab, "orchard")
  expect spills(tab) == []
}

// Every apple is as wide as any other, but as text, no word is wider than WORMWOOD. Captain Rook
// has the longest name.
test "the rack and the reveal fit the widest words, whose apples can still be read" {
  set_time_limit(120s)
  word = each("swords", "wormwood")
  tab = open_saved(:captain, rows("wormwoo", "dstechs"), :spelling(along_the_hedge, :sunny), [])
  tab.type("Your word", word)
  expect spills(tab) == []
  tab.click("Play word")
  expect spills(tab) == []

  tab.resize(320, 700)
  apples = tab.bounding_boxes(css(".yours .small-apple"))
  expect apples.size == word.size and apples.all(apple => apple.width >= 24.0)
}

test "a side with all fourteen apples fits, whoever built the fence" {
  set_time_limit(120s)
  tab = open_rows(:captain, "orchard", "quizeat")
  tab.type("Slide", "220")
  expect tab.count(css(".sunny .small-apple")) == 14 and spills(tab) == []

  lawn = rows("orchard", "quizeat")
  passed = Round(built_in, :captain, lawn, along_the_hedge, :sunny, Play {})
  offered = open_saved(:captain, lawn, :choosing(along_the_hedge), [passed])
  expect offered.count(css(".sunny .small-apple")) == 14 and spills(offered) == []
}

test "the ledger fits a season of the widest words" {
  set_time_limit(120s)
  neighbor = each(Neighbor.captain, :quince)
  lawn = rows("wormwoo", "dstechk")
  play = gather("wormwood", lawn.apples) else panic("WORMWOOD is there")
  won = Round(built_in, neighbor, lawn, along_the_hedge, :sunny, play)
  lost = Round(built_in, neighbor, lawn, along_the_hedge, :shady, Play {})
  tab = open_saved(neighbor, lawn, :over, [won, lost, won, lost, won, lost, won, lost])
  expect tab.has_text(css(".ledger"), "WORMWOOD") and spills(tab) == []

  // A table that's too wide scrolls inside its sheet, and hides a column without spilling.
  var scrolls_at = List<Int>()
  for width in widths {
    tab.resize(width, 700)
    if tab.bounding_box(css("table")).width > tab.bounding_box(css(".ledger h2")).width + 0.5 {
      scrolls_at.push(width)
    }
  }

  expect scrolls_at == []
}

fn depth_in_card(tab: BrowserTab, target: Str) -> F64 {
  tab.bounding_box(target).y - tab.bounding_box(css(".turn")).y
}

// Whoever scrolls down to the button has then seen the warning, however short the window is.
test "the warning comes just before the button, and doesn't move the slider that brought it on" {
  set_time_limit(120s)
  tab = open_rows(:captain, "orchard", "quizeat")
  var misplaced_at = List<Int>(), slider_moves_at = List<Int>()
  for width in widths {
    tab.resize(width, 700)
    tab.type("Slide", "0")
    slider = depth_in_card(tab, "Slide")
    tab.type("Slide", "220")
    if not depth_in_card(tab, "Slide").is_near(slider, 0.5) { slider_moves_at.push(width) }

    warning = tab.bounding_box(css(".warning"))
    gap = tab.bounding_box("Build the fence").y - warning.y - warning.height
    if not 0.0 <= gap <= 16.0 { misplaced_at.push(width) }
  }

  expect (misplaced_at, slider_moves_at) == ([], [])
}
