import random
import ./helpers { ring, rows }

fn every_division(lawn: Lawn) -> Set<List<Side>> {
  var found = Set<List<Side>>()
  for angle in 0..360 {
    for offset in -220..=220 { found.add(division(lawn, Fence { angle, offset })) }
  }

  found
}

// The rows have apples that lie exactly on a fence, and the ring has some that no fence can pass.
test "there's just one fence for each division that any fence makes" {
  set_time_limit(120s)
  var rng = random.new(7)
  lawn = each(rows("orchard", "quizeat"), ring("orchardquizeat"), Lawn(edit rng))
  kept = distinct_fences(lawn).map(fence => division(lawn, fence))
  expect Set.of(kept) == every_division(lawn)
  expect Set.of(kept).size == kept.size < 200
}
