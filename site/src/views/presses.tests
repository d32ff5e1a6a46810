// What a press on the lawn does: it drags the fence, picks an apple, takes a side, or does nothing.
import test_tabs { css, open_blank_tab, open_tab, wait }
import ../helpers {
  drawn_fence, garden, lawn_points, letters, load, open_device, open_first_reveal, open_saved,
  play_first_round, press_at,
}
import ../rules/helpers as lawns { along_the_hedge, passed_round, ring }

with test_tabs

test "a line drawn on the grass becomes the fence, which stays when the pointer lets go" {
  set_time_limit(120s)
  tab = open_tab("/")
  tab.point_at(garden, -200.0, -200.0)
  tab.pointer_down()
  tab.point_at(garden, 200.0, 200.0)
  tab.pointer_up()
  tab.point_at(garden, 0.0, 250.0)
  expect drawn_fence(tab) == "rotate(45) translate(0 0)"
  expect tab.value("Turn") == "45"
}

test "a second finger is ignored, and a drag that's interrupted puts the fence back" {
  set_time_limit(120s)
  tab = open_blank_tab()
  tab.add_touch_screen()
  tab.visit("/")
  before = drawn_fence(tab)
  tab.finger_down(garden, -200.0, -200.0)
  tab.finger_move(garden, 200.0, 200.0)
  tab.finger_down(garden, -200.0, 200.0, finger: 2)
  tab.finger_move(garden, 200.0, -200.0, finger: 2)
  expect drawn_fence(tab) == "rotate(45) translate(0 0)"
  tab.cancel_touch()
  expect drawn_fence(tab) == before
}

test "an apple that has rolled up to a gate can be picked by its letter" {
  set_time_limit(120s)
  tab = open_saved(:pip, ring("orchardquizeat"), :spelling(along_the_hedge, :shady), [])
  wait(2s)
  press_at(tab, garden, 0.0, 302.0, false)
  expect tab.value("Your word") == "o"
}

test "a side can be picked on the lawn, where the neighbor's fence can't be dragged" {
  set_time_limit(120s)
  tab = open_first_reveal("road")
  tab.click("Next round")
  wait(2s)
  built = drawn_fence(tab)
  tab.drag(css(".gate.sunny"), css(".gate.shady"))
  expect drawn_fence(tab) == built and tab.is_visible("Pick a side")

  tab.click(css(".gate.shady"))
  expect tab.texts(css(".gate.shady")) == ["You"]
}

test "pressing an apple, the fence or the grass takes no side, and leaves what's typed" {
  set_time_limit(120s)
  is_touch = each(true, false)
  tab = open_device(is_touch)
  play_first_round(tab)
  tab.click("Next round")
  expect tab.has_text(css(".turn"), "press its “Take it” card, or its sun or cloud at the hedge")
  tab.type("A word to jot down", "TE")
  wait(2s)
  grass = lawn_points(tab, css(".gate")).map(((x, y)) => (x * 0.85, y * 0.85))
  for (x, y) in lawn_points(tab, css(".garden .skin, .grab, .post")) + grass {
    press_at(tab, garden, x, y, is_touch)
    expect tab.is_visible("Pick a side") and tab.value("A word to jot down") == "TE"
  }

  (target, rack) = each((css(".gate.shady"), "DEEHIRS"), (css("button.sunny"), "AADLSTW"))
  if is_touch { tab.tap(target) } else { tab.click(target) }
  expect letters(tab, ".rack") == rack
}

// The second fence rolls an apple onto the cloud, and a press there is a press on the apple.
test "wherever the lawn is pressed, a side is taken just when that's on its sun or cloud" {
  set_time_limit(120s)
  is_touch = each(true, false)
  fence = each(Fence { angle: 130, offset: -60 }, along_the_hedge)
  lawn = ring("orchardquizeat")
  passed = passed_round(:pip, lawn, fence: fence)
  tab = open_device(is_touch)
  tab.set_reduced_motion(true)
  load(tab, :pip, lawn, :choosing(fence), [passed])
  before = tab.stored(:local, "orchard")
  gates = lawn_points(tab, css(".gate"))
  var elsewhere = lawn_points(tab, css(".garden .letter, .post"))
  for x in -4..=4 {
    for y in -4..=4 {
      point = (F64(x) * 85.0, F64(y) * 85.0)
      if gates.all(gate => (gate.0 - point.0).hypot(gate.1 - point.1) > 40.0) {
        elsewhere.push(point)
      }
    }
  }

  for (x, y) in elsewhere {
    press_at(tab, garden, x, y, is_touch)
    is_unchanged = tab.stored(:local, "orchard") == before
    expect is_unchanged
  }

  // This is the gate's outer half, which no apple reaches.
  for i, side in Side.all {
    load(tab, :pip, lawn, :choosing(fence), [passed])
    press_at(tab, garden, gates[i].0 * 1.06, gates[i].1 * 1.06, is_touch)
    expect tab.texts(css(".gate.{side.name}")) == ["You"]
  }
}
