import ./dictionary { built_in }
import ./helpers { along_the_hedge, level, list, rows }

const sample = rows("orchard", "quizeat")

fn jotted(words: Str) -> Jottings {
  var jottings = Jottings()
  for word in words.words() { jottings.add(built_in, sample, word) }
  jottings
}

test "jottings are ordered by score and then by the alphabet, however they were typed" {
  var jottings = jotted("chair TEA orchard CHAR CARD")
  jottings.add(built_in, sample, " Quiz ")
  expect jottings.by_score() == list("orchard quiz chair card char tea")
}

test "a word that doesn't qualify is refused for that, even if there's no room" {
  var jottings = jotted(each("quiz", "quiz chair tea orchard char card"))
  expect jottings.add(built_in, sample, "QUIZ ") fails Objection.repeated
  expect jottings.add(built_in, sample, " ") fails Objection.unfit(:blank)
  expect jottings.add(built_in, sample, "te a") fails Objection.unfit(:not_letters)
  expect jottings.add(built_in, sample, "roam") fails Objection.unfit(:lacking('m', 0))
  expect jottings.add(built_in, sample, "toot") fails Objection.unfit(:lacking('t', 1))
  expect jottings.add(built_in, sample, "at") fails Objection.unfit(:too_short)
  expect jottings.add(built_in, sample, "chartered") fails Objection.unfit(:lacking('e', 1))
  expect jottings.add(built_in, sample, "authorize") fails Objection.unfit(:too_long)
  expect jottings.add(built_in, sample, "charq") fails Objection.unfit(:unlisted)
}

test "a seventh is refused until another has been removed" {
  var jottings = jotted("quiz chair tea orchard char card")
  expect jottings.add(built_in, sample, "date") fails Objection.full
  jottings.remove("tea")
  jottings.add(built_in, sample, "date")
  expect jottings.by_score() == list("orchard quiz chair card char date")
}

test "a word is placed by the letters on each side, and needs an apple for each" {
  lawn = rows("teacorn", "teasnlk")
  places = list("cloak snake corn tea teen").map(word => place_of(word, lawn, level))
  expect places == [:cut, :shady, :sunny, :both, :cut]
  expect place_of("teen", lawn, along_the_hedge) == :sunny
}
