// There are 158,760 fences, but they share out a lawn's apples in fewer than 200 ways.
import ./fence { Angle, Fence, Offset, Side, first_sunny_offset, max_offset }
import ./lawn { Apple, Lawn }

// The side that each apple is on.
pub fn division(lawn: Lawn, fence: Fence) -> List<Side> {
  lawn.apples.map(apple => fence.side_of(apple.at))
}

pub proof fn one_division_gives_the_same_sides(lawn: Lawn, a: Fence, b: Fence) {
  require division(lawn, a) == division(lawn, b)
  claim every side: Side { lawn.apples_on(a, side) == lawn.apples_on(b, side) }

  prove every side: Side { lawn.apples_on(a, side) == lawn.apples_on(b, side) } by {
    filter_same(
      lawn.apples,
      apple => a.side_of(apple.at) == side,
      apple => b.side_of(apple.at) == side,
    )
  }
}

// Returns one fence for each way of dividing the lawn.
pub fn distinct_fences(lawn: Lawn) -> List<Fence> {
  claim every fence: Fence {
    result.any(kept => division(lawn, kept) == division(lawn, fence))
  }

  var fences = List<Fence>(), seen = Set<List<Side>>()
  for angle in 0..360 {
    offsets = turning_points(lawn, angle)
    for at, offset in offsets {
      // Each division that has been seen has its fence, and those of the fences so far are all
      // seen.
      invariant every sides in seen { fences.any(kept => division(lawn, kept) == sides) }
      invariant every fence: Fence { fence.angle >= angle or seen.has(division(lawn, fence)) }
      invariant every done in offsets[..at] {
        seen.has(division(lawn, Fence { angle, offset: done }))
      }

      fence = Fence { angle, offset }
      sides = division(lawn, fence)
      if not seen.has(sides) {
        seen.add(sides)
        fences.push(fence)
      }
    }
  }

  fences
}

// Where a sliding fence starts, and each offset at which it passes an apple.
fn turning_points(lawn: Lawn, angle: Angle) -> List<Offset> {
  claim every offset: Offset {
    result.any(
      start => division(lawn, Fence { angle, offset: start })
        == division(lawn, Fence { angle, offset })
    )
  }

  var offsets: List<Offset> = [-max_offset]
  for at, apple in lawn.apples {
    invariant every end: Offset {
      offsets.any(start => passes_none(lawn.apples[..at], angle, start, end))
    }

    if Offset.of(first_sunny_offset(angle, apple.at)) is some(offset) { offsets.push(offset) }
  }

  offsets
}

// Whether a fence can slide down from one offset to the other without passing any of the apples.
spec fn passes_none(apples: [Apple], angle: Angle, start: Offset, end: Offset) -> Bool {
  start <= end and apples.all(apple => not start < first_sunny_offset(angle, apple.at) <= end)
}
