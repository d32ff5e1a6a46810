// What a phone has in sight at each step, and where it scrolls to. Widths are in fit.tests.
import test_tabs { BrowserTab, css, wait }
import ./helpers {
  apple, garden, jot_down, jotting, load, load_text, open_phone, open_rows, pass, phones,
  play_first_round, play_word, settle_fence, small_phone, spills,
}
import ./rules/dictionary { built_in }
import ./rules/fence { Side }
import ./rules/helpers as lawns { along_the_hedge, level, passed_round, rows }
import ./rules/neighbors { Neighbor }
import ./rules/round { Round, gather }

with test_tabs

// This is tall enough to have the jottings under the lawn.
const tall_phone = (390, 844)

// Whether there's such an element, and all of them are wholly inside a window of this height.
fn is_in_sight(tab: BrowserTab, target: Str, height: Int) -> Bool {
  boxes = tab.bounding_boxes(target)
  not boxes.is_empty() and boxes.all(box => box.y >= -0.5 and box.y + box.height <= F64(height))
}

// An apple can be picked on the lawn or in the rack, and both have to show.
fn shows_all_of_spelling(tab: BrowserTab, height: Int) -> Bool {
  is_in_sight(tab, css(".garden, .rack, .rack button, #word, #verdict, .buttons button"), height)
}

// Unlike the sliders, this needs no scrolling.
fn draw_level_fence(tab: BrowserTab) {
  tab.finger_down(garden, -200.0, 0.0)
  tab.finger_move(garden, 200.0, 0.0)
  tab.finger_up()
}

fn scroll_down(tab: BrowserTab, distance: Int) {
  tab.scroll_by(css(".scoreboard"), 0.0, F64(distance))
  wait(1s)
}

// Fencing

test "a newcomer's first screen has the whole of the button, even with a word refused" {
  set_time_limit(120s)
  (width, height) = each(phones)
  tab = open_phone((width, height))
  expect is_in_sight(tab, css(".masthead, .garden, #jot, .move"), height)
  jot_down(tab, "at")
  expect is_in_sight(tab, css(".masthead, .garden, #jot, #refusal, .move"), height)
}

test "on a phone, the warning about a lopsided fence is on the screen with the button" {
  set_time_limit(120s)
  tab = open_rows(:pip, "orchard", "quizeat")
  (width, height) = small_phone
  tab.resize(width, height)
  tab.point_at(garden, -100.0, 215.0)
  tab.pointer_down()
  tab.point_at(garden, 100.0, 215.0)
  tab.pointer_up()
  warning = tab.bounding_box(css(".warning"))
  expect tab.bounding_box("Build the fence").y < F64(height)
  expect warning.y + warning.height < F64(height)
}

test "on a phone the notice is in sight, and neither covers the game nor pushes its button down" {
  set_time_limit(120s)
  (width, height) = each(phones)
  tab = open_phone((width, height))
  button = tab.bounding_box("Build the fence")
  load_text(tab, "not a game")
  expect is_in_sight(tab, css(".notice"), height)
  notice = tab.bounding_box(css(".notice"))
  expect not tab.bounding_boxes(css(".masthead, .board")).any(box => box.overlaps(notice))
  expect tab.bounding_box("Build the fence").y <= button.y

  // A reload keeps the page where it was scrolled to.
  scroll_down(tab, 400)
  expect is_in_sight(tab, css(".notice"), height)
}

test "on a phone, the button that adds a jotting leaves the whole of the move in sight" {
  set_time_limit(120s)
  (width, height) = each(phones[..] + [tall_phone])
  tab = open_phone((width, height))
  load(tab, :captain, rows("chadorn", "quizeat"), :fencing, [])
  for words in ["chador", "ANCHOR CHORD CHAIR QUIET QUIZ TEA chador"] {
    jot_down(tab, words)
    expect is_in_sight(tab, "Add to the list", height)
    expect is_in_sight(tab, css(".masthead, .garden, #jot, #refusal, .move"), height)
  }

  expect spills(tab) == []
  tab.resize(width, height)
  tab.tap("Add to the list")
  expect not tab.is_visible("Add to the list") and tab.value("A word to jot down") == "chador"
}

test "a phone shows six jottings with the lawn and the move, in fencing and in spelling" {
  set_time_limit(120s)
  (width, height) = each(phones[..] + [tall_phone])
  tab = open_phone((width, height))
  board = css(".masthead, .scoreboard, .garden, .jottings li")
  for neighbor in [Neighbor.captain, :pip] {
    load(tab, neighbor, rows("orchard", "quizeat"), :fencing, [], is_solved: true)
    jot_down(tab, "ACQUIRED DIRECTOR EDUCATOR OUTREACH RHETORIC ORCHARD")
    expect tab.count(css(".knowledge")) == 6
    expect is_in_sight(tab, board, height) and is_in_sight(tab, css("#jot, .move"), height)
  }

  draw_level_fence(tab)
  expect tab.value("Turn") == "0"
  tab.tap("Build the fence")
  tab.tap(jotting("ORCHARD"))
  wait(1s)
  expect tab.texts(css("#verdict")) == ["ORCHARD scores 16, including 6 for its length."]
  expect is_in_sight(tab, board, height) and shows_all_of_spelling(tab, height)
  expect not tab.is_focused("Your word")
}

// Spelling

test "on a phone, a word that's picked on the lawn is in sight with its score and the button" {
  set_time_limit(120s)
  (width, height) = each(phones)
  tab = open_phone((width, height))
  load(tab, :pip, rows("orchard", "quizeat"), :fencing, [])
  tab.finger_down(garden, -200.0, -40.0)
  tab.finger_move(garden, 200.0, -40.0)
  tab.finger_up()
  tab.tap("Build the fence")
  wait(2s)
  in_use = css(".pickable .skin, #word, #verdict, .turn .primary")
  for id in 0..7 {
    expect is_in_sight(tab, in_use, height)
    tab.tap(apple(id))
  }

  expect tab.value("Your word") == "orchard" and tab.is_enabled("Play word")
  expect tab.texts(css("#verdict")) == ["ORCHARD scores 16, including 6 for its length."]
  expect is_in_sight(tab, in_use, height)
}

test "a phone shows all that spelling needs, whatever the side holds and the word is told" {
  set_time_limit(120s)
  (width, height) = each(phones)
  tab = open_phone((width, height))
  var hidden = List<Text>()
  for (fence, side) in [
    (level, Side.sunny),
    (along_the_hedge, Side.sunny),
    (along_the_hedge, Side.shady),
  ] {
    load(tab, :captain, rows("wormwoo", "dstechs"), :spelling(fence, side), [])
    for word in ["", "wormwood", "mmm", "swordsmtech", "w0rm"] {
      tab.type("Your word", word)
      if not shows_all_of_spelling(tab, height) {
        hidden.push("'{word}' of {tab.count(css(".pickable"))} apples")
      }
    }
  }

  expect hidden == []
}

test "a phone shows all that spelling needs, however far down the move before it was made" {
  set_time_limit(120s)

  // A browser's own bars can leave less of the screen, and then the page scrolls by itself.
  (width, height) = each(phones[..] + [(375, 553)])
  tab = open_phone((width, height))
  lawn = rows("orchard", "quizeat")
  passed = passed_round(:captain, lawn)
  var hidden = List<Text>()
  for move in [".turn .move", "button.sunny", "button.shady"] {
    for distance in [0, 150, 450] {
      if move == ".turn .move" {
        load(tab, :captain, lawn, :fencing, [])
      } else {
        load(tab, :captain, lawn, :choosing(level), [passed])
      }

      scroll_down(tab, distance)
      tab.tap(css(move))
      wait(1s)
      if not shows_all_of_spelling(tab, height) { hidden.push("{move} at {distance}") }
    }
  }

  expect hidden == []
}

test "on a phone, the button that adds a word moves nothing that spelling shows" {
  set_time_limit(120s)
  (width, height) = each(phones[..] + [(320, 667)])
  tab = open_phone((width, height))
  load(tab, :pip, rows("chadorn", "quizeat"), :fencing, [])
  jot_down(tab, "ANCHOR CHORD CHAIR QUIET QUIZ TEA")
  draw_level_fence(tab)
  tab.tap("Build the fence")
  wait(1s)
  spelling = css(".garden, .jottings li, .rack, #word, .buttons button, .outcome")
  before = tab.bounding_boxes(spelling)
  for id in 0..6 { tab.tap(apple(id)) }
  wait(1s)
  expect tab.value("Your word") == "chador" and tab.count(css(".jottings li")) == 6
  expect tab.bounding_boxes(spelling) == before and shows_all_of_spelling(tab, height)
  expect is_in_sight(tab, css(".masthead, .scoreboard, .jottings li"), height)
  expect is_in_sight(tab, "Add to the list", height)

  tab.tap("Add to the list")
  wait(1s)
  expect tab.texts(css("#verdict")) == ["CHADOR scores 13, including 4 for its length."]
  expect tab.bounding_boxes(spelling) == before and not tab.is_focused("Your word")
}

// Looking back, and opening a round

test "a phone shows the better fence together with its words and the buttons" {
  set_time_limit(120s)
  (width, height) = each(phones)
  tab = open_phone((width, height))
  load(tab, :pip, rows("orchard", "quizeat"), :spelling(level, :sunny), [])
  play_word(tab, "orchard")
  wait(1s)
  tab.tap("Show a better fence")
  wait(1s)
  expect is_in_sight(tab, css(".garden, .turn .side-card, .look-back, #onward button"), height)
  expect spills(tab) == []
}

test "on a phone, round 3 opens with its apples and its button in sight, after scrolling" {
  set_time_limit(120s)
  (width, height) = each(phones)
  tab = open_phone((width, height))
  play_first_round(tab)
  tab.tap("Next round")
  tab.tap(css("button.sunny"))
  play_word(tab, "salad")
  wait(1s)
  scroll_down(tab, each(150, 300))
  tab.tap("Next round")
  wait(2s)
  expect tab.is_visible("Round 3 of 8") and tab.count(css(".garden .skin")) == 14
  expect is_in_sight(tab, css(".garden .skin, .move"), height)
}

test "on a phone, round 2 opens with its apples, sun and cloud in sight, from as far down as can be" {
  set_time_limit(120s)
  (width, height) = each(phones)
  tab = open_phone((width, height))
  play_first_round(tab)
  wait(1s)
  scroll_down(tab, tab.bounding_box("Next round").y.to_int_clamped())
  tab.tap("Next round")
  wait(2s)
  expect tab.is_visible("Pick a side") and is_in_sight(tab, css(".garden .skin, .gate"), height)
}

type Opening = choice | fence | fence_with_jottings | after_look_back | rematch | call | visit

// Plays up to the press that opens a round, and returns its target.
fn lead_up_to(tab: BrowserTab, opening: Opening) -> Text {
  lawn = rows("orchard", "quizeat")
  play = gather("orchard", lawn.apples) else panic("ORCHARD is there")
  won = Round(built_in, :pip, lawn, level, :sunny, play)
  match opening {
    :choice | :after_look_back | :visit => load(tab, :pip, lawn, :revealed(won), [])
    :fence => load(tab, :pip, lawn, :revealed(won), [won])
    :fence_with_jottings => {
      load(tab, :pip, lawn, :choosing(level), [won], is_solved: true)
      jot_down(tab, "orchard chord card road hard char")
      tab.tap(css("button.sunny"))
      pass(tab)
    }
    :rematch | :call => load(tab, :pip, lawn, :over, List.filled(8, won))
  }

  if opening == :after_look_back { tab.tap("Show a better fence") }
  match opening {
    :rematch => "Play another season"
    :call => "Call on Captain Rook"
    :visit => "Bella"
    else => "Next round"
  }
}

test "a phone shows the whole lawn, and any button to fence with, however a round is opened" {
  set_time_limit(120s)
  (width, height) = each(phones)
  opening = each(Opening.all)
  tab = open_phone((width, height))
  tab.set_reduced_motion(true)
  var hidden_at = List<Int>()

  // The page is scrolled until the target is this far down the screen, or as near to that as it
  // goes.
  for depth in [height - 50, height / 2, 0] {
    target = lead_up_to(tab, opening)
    wait(1s)
    distance = tab.bounding_box(target).y - F64(depth)
    tab.scroll_by(css("html"), 0.0, distance)
    wait(1s)
    tab.tap(target)
    wait(1s)
    is_choice = opening is :choice | :after_look_back
    expect tab.is_visible(if is_choice { "Pick a side" } else { "Build the fence" })
    expect tab.count(css(".slip")) == if opening == :fence_with_jottings { 6 } else { 0 }
    if not is_in_sight(tab, css(".garden, .slip, .move"), height) { hidden_at.push(depth) }
    tab.store(:local, "sketches", none)
  }

  expect hidden_at == []
}

// Chromium lays the page out as the pressed button goes, so this depends on when the styles change.
test "a small phone scrolls back to the masthead when round 3 opens with one jotting" {
  set_time_limit(120s)
  tab = open_phone(small_phone)
  tab.set_reduced_motion(true)
  lawn = rows("orchard", "quizeat")
  load(tab, :pip, lawn, :choosing(level), [passed_round(:pip, lawn)])
  jot_down(tab, "orchard")
  settle_fence(tab)
  pass(tab)
  wait(1s)
  tab.scroll_by(css("html"), 0.0, tab.bounding_box("Next round").y - F64(small_phone.1 - 50))
  wait(1s)
  tab.tap("Next round")
  wait(1s)
  expect is_in_sight(tab, css(".masthead, .scoreboard, .garden, .slip, .move"), small_phone.1)
}
