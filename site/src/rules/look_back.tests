import json
import random
import ./dictionary { built_in }
import ./helpers { level, list, rows }
import ./models { slow_best_of, slow_score }
import ./neighbors { Neighbor }
import ./round { gather }

const saved_season = `{"neighbor": ?, "seed": 1, "lawn": ?, "phase": "fencing", "past": []}`
const sample = rows("orchard", "quizeat")

fn revealed(neighbor: Neighbor, lawn: Lawn, fence: Fence, word: Str) -> Season {
  var season = json.decode<Season>(json.fill(saved_season, neighbor, lawn))
  season.divide(built_in, fence)
  :spelling(_, side) = season.phase else panic("the fence was built")
  season.spell(built_in, gather(word, lawn.apples_on(fence, side)) else panic("the word is there"))
  season
}

fn looking_back(season: Season, jotted: [Text]) -> LookBack? {
  var jottings = Jottings()
  for word in jotted { jottings.add(built_in, season.lawn, word) }
  LookBack.of(season, built_in, jottings)
}

fn side_letters(lawn: Lawn, fence: Fence, side: Side) -> Text {
  lawn.letters_on(fence, side).utf8_lossy()
}

test "a better fence takes the Q from Pip, whether ORCHARD was played or only jotted" {
  (played, jotted) = each(("orchard", ""), ("", "orchard quiz tea"), ("road", "orchard"))
  look_back = looking_back(revealed(:pip, sample, level, played), list(jotted)) else panic("none")
  better = look_back.better else panic("there's a better fence")
  expect (look_back.own_lead, better.lead()) == (4, 9)
  expect better.your_word == "orchard" and better.their_word == "zit"
  expect side_letters(sample, better.fence, better.your_side) == "orchardq"
}

test "against Bella, only a jotted QUIZ gives a better fence, which has to face the right way" {
  season = revealed(:bella, sample, level, "orchard")
  expect looking_back(season, []) == LookBack { own_lead: 5, better: none }

  better = looking_back(season, ["quiz"])?.better else panic("there's a better fence")
  expect better.lead() == 12 and better.your_word == "quiz" and better.their_word == ""
  expect better.your_side == :shady and side_letters(sample, better.fence, :shady) == "oquizea"
}

test "a fence that leaves no word isn't offered, though it would lose by less" {
  // Pip takes any side that can spell QUIZ.
  look_back = looking_back(revealed(:pip, sample, level, ""), ["quiz"])
  expect look_back == LookBack { own_lead: -12, better: none }
}

test "there's no look back without a word, before the reveal, or if the neighbor fenced" {
  var season = revealed(:pip, sample, level, "")
  expect looking_back(season, []) is none and looking_back(season, ["tea"]) is not none
  season.next_round(built_in)
  expect looking_back(season, ["tea"]) is none
  season.choose(:sunny)
  season.spell(built_in, Play {})
  var jottings = Jottings()
  jottings.add(built_in, sample, "tea")
  expect LookBack.of(season, built_in, jottings) is none
}

// A plain model of a fence's lead, and of whether it leaves the player a word.
fn slow_lead(known: [Text], yours: [Text], sunny: Str, shady: Str) -> (Int, Bool) {
  (in_sun, in_shade) =
    (slow_score(slow_best_of(known, sunny)), slow_score(slow_best_of(known, shady)))
  takes_sunny = in_sun > in_shade or (in_sun == in_shade and sunny.size >= shady.size)
  word = slow_best_of(yours, if takes_sunny { shady } else { sunny })
  (slow_score(word) - max(in_sun, in_shade), word != "")
}

fn both_sides(lawn: Lawn, fence: Fence) -> (Text, Text) {
  var sunny = "", shady = ""
  for apple in lawn.apples {
    if fence.side_of(apple.at) == :sunny {
      sunny.push(apple.letter)
    } else {
      shady.push(apple.letter)
    }
  }

  (sunny, shady)
}

test "the look back agrees with trying every fence, and its fence comes true" {
  set_time_limit(120s)
  neighbor = each(Neighbor.all)
  var rng = random.new(Int(neighbor))
  lawn = Lawn(edit rng)
  known = words_on(neighbor.vocabulary(built_in), lawn)
  var spellable = words_on(built_in.all, lawn)
  rng.shuffle(edit spellable)
  yours = spellable[..Int(neighbor) + 1]
  built = Fence { angle: rng.below(360), offset: rng.between(-220, 220) }

  var splits = Set<(Text, Text)>()
  for angle in 0..360 {
    for offset in -220..=220 { splits.add(both_sides(lawn, Fence { angle, offset })) }
  }

  (sunny, shady) = both_sides(lawn, built)
  own_lead = slow_lead(known, yours, sunny, shady).0
  var greatest = own_lead
  for split in splits {
    if slow_lead(known, yours, split.0, split.1) is (lead, true) { greatest = max(greatest, lead) }
  }

  look_back = looking_back(revealed(neighbor, lawn, built, ""), yours) else panic("none")
  expect look_back.own_lead == own_lead
  expect look_back.better?.lead() == if greatest > own_lead { some(greatest) } else { none }
  if look_back.better is some(better) {
    expect revealed(neighbor, lawn, better.fence, better.your_word).phase is :revealed(round)
      and round.your_side == better.your_side
      and round.theirs.play.word == better.their_word
      and round.lead() == greatest
  }
}
