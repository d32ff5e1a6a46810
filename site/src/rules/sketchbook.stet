// What the player has begun with each neighbor, but hasn't played yet.
import json { Json }
import ./dictionary { Dictionary }
import ./draft { Draft }
import ./fence { Fence }
import ./jottings { Jottings }
import ./season { Season, Turn }

// Every round starts with the fence here, and with nothing typed.
pub data Sketch is Json {
  fence: Fence = Fence { angle: 340, offset: 0 },
  draft: Draft = Draft {},
  jottings: Jottings = Jottings(),
}

data Page is Json { turn: Turn, sketch: Sketch }

// A sketch is looked up by its turn, so nothing has to clear it when the game moves on.
pub type Sketchbook { pages: List<Page> }
pub Sketchbook is Json

pub fn Sketchbook.new() -> Sketchbook {
  claim every dictionary: Dictionary, season: Season {
    result.sketch_for(dictionary, season) == Sketch {}
  }

  Sketchbook { pages: [] }
}

pub fn Sketchbook.sketch_for(self, dictionary: Dictionary, season: Season) -> Sketch {
  // The sketchbook, the list and the season are saved apart, and this holds of any three.
  claim every word in result.jottings.words {
    dictionary.all.has(word) and season.lawn.can_spell(word)
  }

  page = @pages.first_where(page => page.turn.neighbor == season.neighbor) else return Sketch {}
  is_current = page.turn == season.turn()
  if not is_current and not page.turn.is_before(season.turn()) { return Sketch {} }

  // The page may be several rounds old, and a word that one lawn lacked doesn't come back. Even its
  // own round's lawn may differ, if the round before wasn't saved and has been played again.
  jottings = page.sketch.jottings.listed_and_on(dictionary, season.lawns_from(page.turn.round))
  if is_current { Sketch { ..page.sketch, jottings } } else { Sketch { jottings } }
}

// There's one page for each neighbor.
pub fn Sketchbook.keep(edit self, turn: Turn, sketch: Sketch) {
  // What was begun with anyone else stays. Only this sketch's jottings turn up in another round,
  // and then only later in the same season.
  claim every dictionary: Dictionary, season: Season {
    if season.neighbor != turn.neighbor {
      @sketch_for(dictionary, season) == old @sketch_for(dictionary, season)
    } else if season.turn() == turn {
      @sketch_for(dictionary, season)
        == Sketch { ..sketch, jottings: sketch.jottings.listed_and_on(dictionary, [season.lawn]) }
    } else if season.turn().seed == turn.seed and season.past.size > turn.round {
      @sketch_for(dictionary, season) == Sketch {
        jottings: sketch.jottings.listed_and_on(dictionary, season.lawns_from(turn.round)),
      }
    } else {
      @sketch_for(dictionary, season) == Sketch {}
    }
  }

  @pages.retain(page => page.turn.neighbor != turn.neighbor)
  @pages.insert(0, Page { turn, sketch })
}

// Takes a word out of the jottings, whichever neighbors it's with.
pub fn Sketchbook.remove_jotting(edit self, unwanted: Str) {
  claim every dictionary: Dictionary, season: Season {
    every word: Text {
      @sketch_for(dictionary, season).jottings.words.has(word)
        == (old @sketch_for(dictionary, season).jottings.words.has(word) and word != unwanted)
    }
  }

  claim every dictionary: Dictionary, season: Season {
    @sketch_for(dictionary, season).fence == old @sketch_for(dictionary, season).fence
      and @sketch_for(dictionary, season).draft == old @sketch_for(dictionary, season).draft
  }

  for edit page in @pages { page.sketch.jottings.remove(unwanted) }
}

// This takes the page's path into the next round, however long ago a sketch was last kept.
pub fn keeps_the_jottings_of_the_new_lawn(
  take sketchbook: Sketchbook,
  kept_in: Turn,
  kept: Sketch,
  take season: Season,
  dictionary: Dictionary,
) -> Bool {
  claim succeeds and result

  if season.phase is not :revealed(_) { return true }
  if kept_in != season.turn() and not kept_in.is_before(season.turn()) { return true }
  sketchbook.keep(kept_in, kept)
  before = sketchbook.sketch_for(dictionary, season).jottings.words
  spec earlier = season
  season.next_round(dictionary)
  prove season.turn() == Turn { ..earlier.turn(), round: earlier.past.size + 1 }
  prove season.lawns_from(kept_in.round) == earlier.lawns_from(kept_in.round) + [season.lawn]

  after = sketchbook.sketch_for(dictionary, season).jottings.words
  after.all(word => before.has(word))
    and before.all(word => after.has(word) == season.lawn.can_spell(word))
}
