// The three things that are saved in the browser, and how a tab keeps in step with the others.
import storage
import ./rules/additions { Additions }
import ./rules/dictionary { Dictionary, built_in }
import ./rules/neighbors { Neighbor }
import ./rules/orchard { Orchard, Rivalry }
import ./rules/season { Refusal }
import ./rules/sketchbook { Sketch, Sketchbook }
import ./rules/words { typed_word }

// A newcomer starts with Pip, and nothing is saved until they begin their first move.
var first_seed = new_seed()

live saved_orchard = storage.slot(
  "orchard",
  Orchard { current: Rivalry(:pip, @first_seed) },
  on.outside_change: @has_lost_save = false,
)

// Sketches change with every drag and key, so they're saved apart from the far larger orchard. If
// the browser can't save, the next move says so.
live saved_sketches = storage.slot("sketches", Sketchbook(), shows_notice: false)

// These are saved apart too, so that a change to them can't touch a round that has been played.
live saved_additions = storage.slot("additions", Additions())

pub live orchard = @saved_orchard.value
pub live season = @orchard.current.season
pub live sketch = @saved_sketches.value.sketch_for(@dictionary, @season)

// The player's words are judged by this. A neighbor chooses and fences by `built_in`.
pub live dictionary = built_in.with_added(@saved_additions.value)
pub live added_words = built_in.lacking(@saved_additions.value)

// Only a page that opens on an unreadable save starts afresh. One that's open keeps its game.
pub var has_lost_save: Bool = @saved_orchard.is_unreadable

// How many changes to the sketch have been dropped.
pub var dropped_sketches = 0

// A tab that was frozen hasn't heard of what the others have saved, so every change begins with
// `catch_up`. It's dropped if what it needs is no longer as the player saw it.
table Change  | needs_same_season: Bool | needs_same_sketch: Bool {
  // Placing the fence, typing, picking, clearing, and jotting a word or removing a jotting.
  sketch      | true                    | true
  // Building the fence, taking a side, playing, passing, guessing, and the next round or season.
  move        | true                    | false
  // These are wanted whichever board is showing, and so always go through.
  visit       | false                   | false
  added_words | false                   | false
}

// Returns whether the change goes through.
fn catch_up(change: Change) -> Bool {
  (seen_season, seen_sketch) = (@season, @sketch)
  @saved_orchard.read_again()
  @saved_sketches.read_again()
  @saved_additions.read_again()
  if change.needs_same_season and @season != seen_season { return false }
  not change.needs_same_sketch or @sketch == seen_sketch
}

// Returns false if the change was dropped. It's then never run, and so can't be refused for a stale
// reason.
pub fn change_sketch<E>(change: fn(edit Sketch) fails E) -> Bool fails E {
  if not catch_up(:sketch) {
    @dropped_sketches += 1
    return false
  }

  var changed = copy @sketch
  change(edit changed)
  turn = @season.turn()
  @saved_sketches.change(it => it.keep(turn, changed))

  // A newcomer's sketch is no use without the lawn that it was made on.
  if @saved_orchard.found is none {
    @saved_orchard.change(_ => {})
  }

  true
}

// The move is given the list as it stands once the tab has caught up.
pub fn make_move(move: pure fn(edit Rivalry, Dictionary) fails Refusal) {
  @has_lost_save = false
  if not catch_up(:move) { return }
  listed = @dictionary

  // The page offers only legal moves, but another tab may have removed the word that's played.
  @saved_orchard.change(it => move(edit it.current, listed)) catch _ {}
}

pub fn visit(neighbor: Neighbor) {
  if not catch_up(:visit) { return }
  seed = new_seed()
  @saved_orchard.change(it => it.visit(neighbor, seed))
}

pub fn add_word(text: Str) {
  if not catch_up(:added_words) { return }

  // A jotting of a word that the list lost is only hidden, and mustn't come back with it.
  word = typed_word(text)
  if not @dictionary.all.has(word) { @saved_sketches.change(it => it.remove_jotting(word)) }
  @saved_additions.change(it => it.add(word))
}

pub fn remove_word(word: Str) {
  if not catch_up(:added_words) { return }
  @saved_sketches.change(it => it.remove_jotting(word))
  @saved_additions.change(it => it.remove(word))
}

pub fn dismiss_lost_save() { @has_lost_save = false }

pub fn new_seed() -> u32 { u32(Random.below(1_000_000_000)) }
