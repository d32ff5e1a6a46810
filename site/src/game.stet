// The page's state, and the moves that change it.
import storage
import ./focus
import ./rules/additions { Additions }
import ./rules/dictionary { built_in }
import ./rules/draft { Draft }
import ./rules/fence { Fence, Side }
import ./rules/lawn { Apple }
import ./rules/look_back { LookBack, Outcome }
import ./rules/neighbors { Habit, Neighbor }
import ./rules/orchard { Orchard, Rivalry }
import ./rules/round { Play }
import ./rules/season { Refusal, Turn }
import ./rules/sketchbook { Sketch, Sketchbook }
import ./rules/words { typed_word }

// A newcomer starts with Pip, and nothing is saved until they begin their first move.
var first_seed = new_seed()

live saved = storage.slot(
  "orchard",
  Orchard { current: Rivalry(:pip, @first_seed) },
  on.outside_change: @has_lost_save = false,
)

// Only a page that opens on an unreadable save starts afresh. One that's open keeps its game.
pub var has_lost_save: Bool = @saved.is_unreadable

pub live orchard = @saved.value
pub live rivalry = @orchard.current
pub live season = @rivalry.season

// Sketches change with every drag and key, so they're saved apart from the far larger orchard. If
// the browser can't save, the next move says so.
live sketches = storage.slot("sketches", Sketchbook(), shows_notice: false)
live sketch = @sketches.value.sketch_for(@dictionary, @season)

// These are saved apart too, so that a change to them can't touch a round that has been played.
live additions = storage.slot("additions", Additions())

// The player's words are judged by this. A neighbor chooses and fences by `built_in`.
pub live dictionary = built_in.with_added(@additions.value)
pub live added_words = built_in.lacking(@additions.value)

// A drag lasts only while this stays the same, so that the rest of one doesn't land on a board that
// the tab has just caught up to.
pub live drag_key = (@season.turn(), @dropped_sketches)
var dropped_sketches = 0

// The fence that the player is still placing.
pub live planned_fence = @sketch.fence

// The fence that's on the lawn now.
pub live fence = match @season.phase {
  :fencing | :over => @planned_fence
  :choosing(built) | :spelling(built, _) => built
  :revealed(round) => @shown_instead?.fence else round.fence
}

pub live your_side: Side? = match @season.phase {
  :spelling(_, side) => side
  :revealed(round) => @shown_instead?.your_side else round.your_side
  :fencing | :choosing(_) | :over => none
}

pub live look_back = LookBack.of(@season, built_in, @jottings)

// The better fence, while it's shown in place of the player's. Nothing of this is saved.
pub live shown_instead: Outcome? = if @looking_back_on == @season.turn() {
  @look_back?.better
} else {
  none
}

var looking_back_on: Turn? = none

// The forecast has its own value so that dragging the fence doesn't search the whole list again.
live forecast = @rivalry.forecast(built_in)
pub live eyed_side = @forecast?.pick(@planned_fence)

// The apples that the player can spell with now.
pub live your_apples: List<Apple> = match @season.phase {
  :spelling(built, side) => @season.lawn.apples_on(built, side)
  else => []
}

pub live draft = @sketch.draft
pub live held_apples = @draft.apples(@your_apples)
pub live verdict = @draft.verdict(@dictionary, @your_apples)

pub live jottings = @sketch.jottings
pub live may_jot = @season.phase is :fencing | :choosing(_)

pub fn plan_fence(planned: Fence) { keep(Sketch { ..@sketch, fence: planned }) }

pub fn type_word(text: Str) { keep(Sketch { ..@sketch, draft: Draft { ..@draft, text } }) }

// What was clicked, on the lawn, in the rack or among the jottings, to make a word of.
pub type Pick = apple(Apple) | jotting(Text) | nothing

pub fn pick(picked: Pick, click: PointerEvent) {
  match picked {
    :apple(apple) => {
      var changed = copy @sketch
      changed.draft.toggle(apple, @your_apples)
      keep(changed)
    }
    :jotting(word) => keep(Sketch { ..@sketch, draft: Draft { text: word } })
    :nothing => {}
  }

  if @season.phase is :spelling(_, _) { focus.return_to_word(click) }
}

pub fn clear_word() {
  keep(Sketch { ..@sketch, draft: Draft {} })
  focus.begin_step(@season.phase)
}

// Returns false if the word was dropped. The tab catches up first, so that it gives no stale reason
// for refusing one.
pub fn jot(text: Str) -> Bool {
  if drop_if_behind() { return false }
  var changed = copy @sketch
  changed.jottings.add(@dictionary, @season.lawn, text)
  save_sketch(changed)
  true
}

pub fn remove_jotting(word: Str) {
  var changed = copy @sketch
  changed.jottings.remove(word)
  keep(changed)
  if @may_jot { focus.return_to_jotter() }
}

// The word is wanted whichever board is showing, so this isn't dropped in a tab that's behind.
pub fn add_word(text: Str) {
  catch_up()

  // A jotting of a word that the list lost is only hidden, and mustn't come back with it.
  word = typed_word(text)
  if not @dictionary.all.has(word) { @sketches.change(it => it.remove_jotting(word)) }
  @additions.change(it => it.add(word))
  if @may_jot { focus.return_to_jotter() } else { focus.begin_step(@season.phase) }
}

pub fn remove_word(word: Str) {
  @sketches.change(it => it.remove_jotting(word))
  @additions.change(it => it.remove(word))
  catch_up()
}

fn keep(changed: Sketch) {
  if not drop_if_behind() { save_sketch(changed) }
}

// Like a move, a change that was meant for an earlier board or sketch is dropped.
fn drop_if_behind() -> Bool {
  shown = (@season, @sketch)
  catch_up()
  if (@season, @sketch) == shown { return false }
  @dropped_sketches += 1
  focus.begin_step(@season.phase)
  true
}

fn save_sketch(changed: Sketch) {
  turn = @season.turn()
  @sketches.change(it => it.keep(turn, changed))

  // A newcomer's sketch is no use without the lawn that it was made on.
  if @saved.found is none {
    @saved.change(_ => {})
  }
}

// A tab that was frozen hasn't heard of what the others have saved.
fn catch_up() {
  @saved.read_again()
  @sketches.read_again()
  @additions.read_again()
}

pub fn dismiss_lost_save() {
  @has_lost_save = false
  focus.begin_step(@season.phase)
}

pub fn divide() {
  planned = @planned_fence
  make_move(it => it.season.divide(built_in, planned))
}

pub fn choose(side: Side) { make_move(it => it.season.choose(side)) }

pub fn spell(play: Play) {
  // Another tab may have removed this word, or added a better one, while this tab was frozen.
  @additions.read_again()
  listed = @dictionary
  make_move(it => it.spell(listed, play))
}

pub fn switch_fences() {
  @looking_back_on = if @shown_instead is none { @season.turn() } else { none }
  focus.scroll_to_look_back()
}

pub fn next_round() { make_move(it => it.season.next_round(built_in)) }

pub fn rematch() {
  seed = new_seed()
  make_move(it => it.rematch(seed))
}

fn make_move(move: pure fn(edit Rivalry) fails Refusal) {
  @has_lost_save = false
  change_rivalry(move)
  focus.begin_step(@season.phase)
}

// The page offers only legal moves, but another tab may have played without this one hearing of it.
// A change that was meant for an earlier board is dropped, and the page catches up.
fn change_rivalry(change: pure fn(edit Rivalry) fails Refusal) {
  shown = @season
  @saved.change(it => {
    if it.current.season != shown { fail Refusal.out_of_turn }
    change(edit it.current)
  }) catch _ {}

  catch_up()
}

pub fn guess(habit: Habit) { change_rivalry(it => it.notebook.guess(habit)) }

pub fn visit(neighbor: Neighbor) {
  seed = new_seed()
  catch_up()
  @saved.change(it => it.visit(neighbor, seed))
}

// A visit from a button that's gone afterward.
pub fn call_on(neighbor: Neighbor) {
  visit(neighbor)
  focus.begin_step(@season.phase)
}

fn new_seed() -> u32 { u32(Random.below(1_000_000_000)) }
