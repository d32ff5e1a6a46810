import json
import ./dictionary { built_in }
import ./helpers { level, list, passed_round, rows }
import ./lawn { Lawn }
import ./season { Phase }

const plenty = rows("orchard", "quizeat")
const without_z = rows("orchard", "quiseat")
const saved_season = `{"neighbor": "pip", "seed": ?, "lawn": ?, "phase": ?, "past": ?}`

// A season with Pip that has been played on these lawns, the last of which is on the grass now.
fn season_on(lawns: [Lawn], seed: Int = 1) -> Season {
  past = lawns[..lawns.size - 1].map(lawn => passed_round(:pip, lawn))
  phase: Phase = :spelling(level, :sunny)
  json.decode<Season>(json.fill(saved_season, seed, lawns[lawns.size - 1], phase, past))
}

fn begun_in(season: Season) -> Sketchbook {
  var jottings = Jottings(), sketchbook = Sketchbook()
  for word in ["orchard", "quiz", "tea"] { jottings.add(built_in, plenty, word) }
  sketchbook.keep(season.turn(), Sketch { fence: level, draft: Draft { text: "car" }, jottings })
  sketchbook
}

test "the next round has the jottings that its lawn can spell, and no fence or word" {
  sketch = begun_in(season_on([plenty])).sketch_for(built_in, season_on([plenty, without_z]))
  expect sketch.jottings.words == list("orchard tea")
  expect sketch == Sketch { jottings: sketch.jottings }
}

test "a jotting that has gone doesn't come back with its letters" {
  sketchbook = begun_in(season_on([plenty]))
  expect sketchbook.sketch_for(built_in, season_on([plenty, plenty, plenty])).jottings.words.size
    == 3
  expect sketchbook.sketch_for(built_in, season_on([plenty, without_z, plenty])).jottings.words
    == list("orchard tea")
}

test "a lawn from before a word was jotted doesn't take it away" {
  sketchbook = begun_in(season_on([without_z, plenty]))
  expect sketchbook.sketch_for(built_in, season_on([without_z, plenty, plenty])).jottings.words.size
    == 3
}

test "another season has no jottings, even on the same lawn" {
  lawns = List.filled(each(1, 2), plenty)
  expect begun_in(season_on([plenty])).sketch_for(built_in, season_on(lawns, seed: 2)) == Sketch {}
}

test "a sketchbook that was saved before there were jottings opens with none" {
  older = """
    \{"pages": [\{
      "turn": \{"neighbor": "pip", "seed": 1, "round": 0},
      "sketch": \{"fence": \{"angle": 0, "offset": 0}, "draft": \{"text": "car", "picked": []}}
    }]}
    """
  expect json.decode<Sketchbook>(older).sketch_for(built_in, season_on([plenty]))
    == Sketch { fence: level, draft: Draft { text: "car" } }
}

test "removing a jotting everywhere leaves the rest of the sketch, in this round and in later ones" {
  var sketchbook = begun_in(season_on([plenty]))
  sketchbook.remove_jotting("quiz")
  sketch = sketchbook.sketch_for(built_in, season_on([plenty]))
  expect sketch.jottings.words == list("orchard tea")
  expect sketch.fence == level and sketch.draft.text == "car"
  expect sketchbook.sketch_for(built_in, season_on([plenty, plenty])).jottings.words
    == list("orchard tea")
}
