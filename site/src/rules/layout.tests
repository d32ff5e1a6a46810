import random
import ./helpers { level }
import ./lawn { Lawn }

fn drag(fence: Fence, from: (F64, F64), to: (F64, F64)) -> Fence {
  dragged(fence, grip_at(Spot { x: from.0, y: from.1 }, fence), Spot { x: to.0, y: to.1 })
}

test "a post swings the fence round the other post" {
  expect drag(level, (326.0, 0.0), (0.0, 100.0)) == Fence { angle: 17, offset: 95 }
  expect drag(level, (-326.0, 0.0), (0.0, 100.0)) == Fence { angle: 343, offset: 95 }
}

test "the rail slides the fence, but not off the lawn" {
  expect drag(level, (50.0, 10.0), (-80.0, 70.0)) == Fence { angle: 0, offset: 60 }
  expect drag(level, (50.0, 10.0), (0.0, -900.0)) == Fence { angle: 0, offset: -220 }
}

test "a stroke on the grass draws a new fence, and a click leaves the old one" {
  expect drag(level, (100.0, 100.0), (-50.0, -50.0)) == Fence { angle: 45, offset: 0 }
  expect drag(level, (100.0, 100.0), (103.0, 98.0)) == level
}

test "each apple is drawn whole on its own side, inside the hedge and clear of the others" (
  seed: Int,
  fence: Fence,
) {
  var rng = random.new(seed)
  apples = Lawn(edit rng).apples
  spots = apples.map(apple => resting_spot(apple.at, fence))
  for i, spot in spots {
    depth = depth_of(spot, fence.angle) - F64(fence.offset)
    expect depth * toward(fence.side_of(apples[i].at)) > 43.9
    expect spot.x.hypot(spot.y) < 300.1
    expect spots[..i].all(other => other.distance_to(spot) > 62.0)
  }
}
