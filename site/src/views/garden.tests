import test_tabs { BoundingBox, BrowserTab, css, open_tab, wait }
import ../helpers { drawn_fence, open_saved }
import ../rules/helpers as lawns { along_the_hedge, ring }
import ../rules/layout { Spot }
import ../rules/season { Phase }

with test_tabs

fn center(box: BoundingBox) -> Spot {
  Spot { x: box.x + box.width / 2.0, y: box.y + box.height / 2.0 }
}

// The letters that are drawn on the same side of the two posts as this gate, going by the screen.
fn letters_drawn_with(tab: BrowserTab, gate: Str) -> Text {
  [a, b] = tab.bounding_boxes(css(".post")).map(center) else panic("a fence has two posts")
  var is_left = List<Bool>()
  for box in [tab.bounding_box(css(gate))] + tab.bounding_boxes(css(".garden .skin")) {
    is_left.push((b.x - a.x) * (center(box).y - a.y) < (b.y - a.y) * (center(box).x - a.x))
  }

  var letters = List<Text>()
  for i, letter in tab.texts(css(".garden .letter")) {
    if is_left[i + 1] == is_left[0] { letters.push(letter) }
  }

  letters.sorted().join(" ")
}

test "the apples that are drawn on a side are the ones that are listed for it" {
  set_time_limit(120s)
  tab = open_tab("/")
  for (turn, slide) in [(0, 0), (77, -90), (-160, 130), (-45, 20)] {
    tab.type("Turn", "{turn}")
    tab.type("Slide", "{slide}")
    wait(2s)
    expect drawn_fence(tab) == "rotate({turn.floor_mod(360)}) translate(0 {slide})"
    for side in ["sunny", "shady"] {
      expect tab.attribute(css(".side-card.{side} .pile"), "aria-label")
        == letters_drawn_with(tab, ".gate.{side}")
    }
  }
}

test "the light falls on the sunny side, and the shade on the other" {
  set_time_limit(120s)
  tab = open_tab("/")
  tab.type("Turn", "0")
  (sunny, shady) = (tab.bounding_box(css(".light.sunny")), tab.bounding_box(css(".light.shady")))
  expect center(sunny).y < center(shady).y
  expect tab.bounding_box(css(".gate.sunny")).y < tab.bounding_box(css(".gate.shady")).y
}

// The gates show the weather and the neighbor's pick while you fence, and their owners afterward.
test "nothing is drawn over an apple's letter, even at the lawn's edge" {
  set_time_limit(120s)
  fence = each(along_the_hedge, Fence { angle: 283, offset: -220 })
  your_side = each<Side?>(none, :sunny, :shady)
  lawn = ring("orchardquizeat")
  phase: Phase = if your_side is some(side) { :spelling(fence, side) } else { :fencing }
  tab = open_saved(:pip, lawn, phase, [], is_solved: true)
  tab.set_reduced_motion(true)
  if your_side is none {
    tab.type("Turn", "{(fence.angle + 180) % 360 - 180}")
    tab.type("Slide", "{fence.offset}")
  }

  // Pointing at an element fails if something else is on top there.
  for apple in lawn.apples {
    for (x, y) in [(0.1, 0.25), (0.9, 0.25), (0.1, 0.75), (0.9, 0.75)] {
      letter = css(".apple[data-id='{apple.id}'] .letter")
      box = tab.bounding_box(letter)
      expect tab.point_at(letter, x * box.width, y * box.height) succeeds
    }
  }
}
