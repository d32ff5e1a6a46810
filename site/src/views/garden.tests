import test_tabs { BoundingBox, BrowserTab, css, open_blank_tab, open_tab, wait }
import ../helpers { drawn_fence, lawn_points, load, open_device, open_saved, press_at }
import ../rules/helpers as lawns { along_the_hedge, passed_round, ring }
import ../rules/season { Phase }

with test_tabs

const garden = css(".garden")

fn center(box: BoundingBox) -> Spot {
  Spot { x: box.x + box.width / 2.0, y: box.y + box.height / 2.0 }
}

// The letters that are drawn on the same side of the two posts as this gate, going by the screen.
fn letters_drawn_with(tab: BrowserTab, gate: Str) -> Text {
  [a, b] = tab.bounding_boxes(css(".post")).map(center) else panic("a fence has two posts")
  var is_left = List<Bool>()
  for box in [tab.bounding_box(css(gate))] + tab.bounding_boxes(css(".garden .skin")) {
    is_left.push((b.x - a.x) * (center(box).y - a.y) < (b.y - a.y) * (center(box).x - a.x))
  }

  var letters = List<Text>()
  for i, letter in tab.texts(css(".garden .letter")) {
    if is_left[i + 1] == is_left[0] { letters.push(letter) }
  }

  letters.sorted().join(" ")
}

test "the apples that are drawn on a side are the ones that are listed for it" {
  set_time_limit(120s)
  tab = open_tab("/")
  for (turn, slide) in [(0, 0), (77, -90), (-160, 130), (-45, 20)] {
    tab.type("Turn", "{turn}")
    tab.type("Slide", "{slide}")
    wait(2s)
    expect drawn_fence(tab) == "rotate({turn.floor_mod(360)}) translate(0 {slide})"
    for side in ["sunny", "shady"] {
      expect tab.attribute(css(".side-card.{side} .pile"), "aria-label")
        == letters_drawn_with(tab, ".gate.{side}")
    }
  }
}

test "the light falls on the sunny side, and the shade on the other" {
  set_time_limit(120s)
  tab = open_tab("/")
  tab.type("Turn", "0")
  (sunny, shady) = (tab.bounding_box(css(".light.sunny")), tab.bounding_box(css(".light.shady")))
  expect center(sunny).y < center(shady).y
  expect tab.bounding_box(css(".gate.sunny")).y < tab.bounding_box(css(".gate.shady")).y
}

test "a line drawn on the grass becomes the fence, which stays when the pointer lets go" {
  set_time_limit(120s)
  tab = open_tab("/")
  tab.point_at(garden, -200.0, -200.0)
  tab.pointer_down()
  tab.point_at(garden, 200.0, 200.0)
  tab.pointer_up()
  tab.point_at(garden, 0.0, 250.0)
  expect drawn_fence(tab) == "rotate(45) translate(0 0)"
  expect tab.value("Turn") == "45"
}

test "a second finger is ignored, and a drag that's interrupted puts the fence back" {
  set_time_limit(120s)
  tab = open_blank_tab()
  tab.add_touch_screen()
  tab.visit("/")
  before = drawn_fence(tab)
  tab.finger_down(garden, -200.0, -200.0)
  tab.finger_move(garden, 200.0, 200.0)
  tab.finger_down(garden, -200.0, 200.0, finger: 2)
  tab.finger_move(garden, 200.0, -200.0, finger: 2)
  expect drawn_fence(tab) == "rotate(45) translate(0 0)"
  tab.cancel_touch()
  expect drawn_fence(tab) == before
}

test "an apple that has rolled up to a gate can be picked by its letter" {
  set_time_limit(120s)
  tab = open_saved(:pip, ring("orchardquizeat"), :spelling(along_the_hedge, :shady), [])
  wait(2s)
  press_at(tab, garden, 0.0, 302.0, false)
  expect tab.value("Your word") == "o"
}

// The gates show the weather and the neighbor's pick while you fence, and their owners afterward.
test "nothing is drawn over an apple's letter, even at the lawn's edge" {
  set_time_limit(120s)
  fence = each(along_the_hedge, Fence { angle: 283, offset: -220 })
  your_side = each<Side?>(none, :sunny, :shady)
  lawn = ring("orchardquizeat")
  phase: Phase = if your_side is some(side) { :spelling(fence, side) } else { :fencing }
  tab = open_saved(:pip, lawn, phase, [], is_solved: true)
  tab.set_reduced_motion(true)
  if your_side is none {
    tab.type("Turn", "{(fence.angle + 180) % 360 - 180}")
    tab.type("Slide", "{fence.offset}")
  }

  // Pointing at an element fails if something else is on top there.
  for apple in lawn.apples {
    for (x, y) in [(0.1, 0.25), (0.9, 0.25), (0.1, 0.75), (0.9, 0.75)] {
      letter = css(".apple[data-id='{apple.id}'] .letter")
      box = tab.bounding_box(letter)
      expect tab.point_at(letter, x * box.width, y * box.height) succeeds
    }
  }
}

// The second fence rolls an apple onto the cloud, and a press there is a press on the apple.
test "wherever the lawn is pressed, a side is taken just when that's on its sun or cloud" {
  set_time_limit(120s)
  is_touch = each(true, false)
  fence = each(Fence { angle: 130, offset: -60 }, along_the_hedge)
  lawn = ring("orchardquizeat")
  passed = passed_round(:pip, lawn, fence: fence)
  tab = open_device(is_touch)
  tab.set_reduced_motion(true)
  load(tab, :pip, lawn, :choosing(fence), [passed])
  before = tab.stored(:local, "orchard")
  gates = lawn_points(tab, css(".gate"))
  var elsewhere = lawn_points(tab, css(".garden .letter, .post"))
  for x in -4..=4 {
    for y in -4..=4 {
      point = (F64(x) * 85.0, F64(y) * 85.0)
      if gates.all(gate => (gate.0 - point.0).hypot(gate.1 - point.1) > 40.0) {
        elsewhere.push(point)
      }
    }
  }

  for (x, y) in elsewhere {
    press_at(tab, garden, x, y, is_touch)
    is_unchanged = tab.stored(:local, "orchard") == before
    expect is_unchanged
  }

  // This is the gate's outer half, which no apple reaches.
  for i, side in Side.all {
    load(tab, :pip, lawn, :choosing(fence), [passed])
    press_at(tab, garden, gates[i].0 * 1.06, gates[i].1 * 1.06, is_touch)
    expect tab.texts(css(".gate.{side.name}")) == ["You"]
  }
}
