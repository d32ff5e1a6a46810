// There are 158,760 fences, but they share out a lawn's apples in fewer than 200 ways.
import ./fence { Angle, Fence, Offset, Side, first_sunny_offset, max_offset }
import ./lawn { Lawn }

// The side that each apple is on.
pub fn division(lawn: Lawn, fence: Fence) -> List<Side> {
  lawn.apples.map(apple => fence.side_of(apple.at))
}

// Returns one fence for each way of dividing the lawn.
pub fn distinct_fences(lawn: Lawn) -> List<Fence> {
  claim every fence: Fence {
    result.any(kept => division(lawn, kept) == division(lawn, fence))
  }

  var fences = List<Fence>(), seen = Set<List<Side>>()
  for angle in 0..360 {
    for offset in turning_points(lawn, angle) {
      fence = Fence { angle, offset }
      sides = division(lawn, fence)
      if not seen.has(sides) {
        seen.add(sides)
        fences.push(fence)
      }
    }
  }

  fences
}

// Where a sliding fence starts, and each offset at which it passes an apple.
fn turning_points(lawn: Lawn, angle: Angle) -> List<Offset> {
  var offsets: List<Offset> = [-max_offset]
  for apple in lawn.apples {
    if Offset.of(first_sunny_offset(angle, apple.at)) is some(offset) { offsets.push(offset) }
  }

  offsets
}
