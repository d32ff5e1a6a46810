import random
import ./dictionary { built_in }
import ./helpers { level, list, rows }
import ./neighbors { Neighbor }

test "neighbors who know different words take different sides" {
  lawn = rows("orchard", "waxiiuu")
  expect choose_side(list("orchard wax road"), lawn, level) == :sunny
  expect choose_side(list("wax road"), lawn, level) == :shady
}

test "a tie goes to the side with more apples, and then to the sunny side" {
  lawn = rows("orchard", "waxiiuu")
  expect choose_side([], lawn, level) == :sunny
  expect choose_side([], lawn, Fence { angle: 90, offset: -40 }) == :shady
}

test "a neighbor fences so that it has a word on either side" {
  // Only a steep fence leaves CAT whole on the left and DOG whole on the right.
  lawn = rows("caiiudo", "tuvvwwg")
  vocabulary = list("cat dog")
  fence = build_fence(vocabulary, lawn)
  found = Side.all.map(side => best_word(vocabulary, lawn.letters_on(fence, side)))
  expect found.sorted() == ["cat", "dog"]
}

test "the ninety fences are at every tenth degree, through the middle and to either side of it" {
  fences = fences_to_try()
  expect fences.size == 90 and Set.of(fences).size == 90
  expect fences.all(fence => fence.angle < 180 and fence.angle % 10 == 0)
  expect fences.all(fence => fence.offset is -60 | -30 | 0 | 30 | 60)
}

test "a neighbor with no word to protect shares out the apples as evenly as it can" (seed: Int) {
  var rng = random.new(seed)
  lawn = Lawn(edit rng)
  gaps = fences_to_try().map(fence => (lawn.apples_on(fence, :sunny).size - 7).abs())
  expect (lawn.apples_on(build_fence([], lawn), :sunny).size - 7).abs() == gaps.min()
}

test "leaving out the words that the lawn can't spell changes no choice" (
  seed: Int,
  neighbor: Neighbor,
  fence: Fence,
) {
  var rng = random.new(seed)
  lawn = Lawn(edit rng)
  vocabulary = neighbor.vocabulary(built_in)
  expect choose_side(words_on(vocabulary, lawn), lawn, fence)
    == choose_side(vocabulary, lawn, fence)
}
