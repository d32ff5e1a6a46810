// The game as the views show it, and all that the player can do. saves.stet keeps it, and says
// which of these actions are dropped in a tab that has fallen behind.
import ./focus
import ./saves
import ./rules/dictionary { Dictionary, built_in }
import ./rules/draft { Draft }
import ./rules/fence { Fence, Side }
import ./rules/lawn { Apple }
import ./rules/look_back { LookBack, Outcome }
import ./rules/neighbors { Habit, Neighbor }
import ./rules/orchard { Rivalry }
import ./rules/round { Play }
import ./rules/season { Refusal, Turn }
import ./rules/sketchbook { Sketch }

pub live rivalry = saves.orchard.current
pub live season = saves.season

// A drag lasts only while this stays the same, so that the rest of one doesn't land on a board that
// the tab has just caught up to.
pub live drag_key = (@season.turn(), saves.dropped_sketches)

// The fence that the player is still placing.
pub live planned_fence = saves.sketch.fence

// The fence that's on the lawn now.
pub live fence = match @season.phase {
  :fencing | :over => @planned_fence
  :choosing(built) | :spelling(built, _) => built
  :revealed(round) => @shown_instead?.fence else round.fence
}

pub live your_side: Side? = match @season.phase {
  :spelling(_, side) => side
  :revealed(round) => @shown_instead?.your_side else round.your_side
  :fencing | :choosing(_) | :over => none
}

pub live look_back = LookBack.of(@season, built_in, @jottings)

// The better fence, while it's shown in place of the player's. Nothing of this is saved.
pub live shown_instead: Outcome? = if @looking_back_on == @season.turn() {
  @look_back?.better
} else {
  none
}

var looking_back_on: Turn? = none

// The forecast has its own value so that dragging the fence doesn't search the whole list again.
live forecast = @rivalry.forecast(built_in)
pub live eyed_side = @forecast?.pick(@planned_fence)

// The apples that the player can spell with now.
pub live your_apples: List<Apple> = match @season.phase {
  :spelling(built, side) => @season.lawn.apples_on(built, side)
  else => []
}

pub live draft = saves.sketch.draft
pub live held_apples = @draft.apples(@your_apples)
pub live verdict = @draft.verdict(saves.dictionary, @your_apples)

pub live jottings = saves.sketch.jottings
pub live may_jot = @season.phase is :fencing | :choosing(_)

// Unplayed work: the fence, the word and the jottings

// Returns false if the change was dropped. The page may then be on another step.
fn change_sketch<E>(change: fn(edit Sketch) fails E) -> ignorable Bool fails E {
  is_kept = saves.change_sketch(change)
  if not is_kept { focus.begin_step(@season.phase) }
  is_kept
}

pub fn plan_fence(planned: Fence) { change_sketch(it => it.fence = planned) }

pub fn type_word(text: Str) { change_sketch(it => it.draft.text = copy text) }

// What was clicked, on the lawn, in the rack or among the jottings, to make a word of.
pub type Pick = apple(Apple) | jotting(Text) | nothing

pub fn pick(picked: Pick, click: PointerEvent) {
  match picked {
    :apple(apple) => change_sketch(it => it.draft.toggle(apple, @your_apples))
    :jotting(word) => change_sketch(it => it.draft = Draft { text: word })
    :nothing => {}
  }

  if @season.phase is :spelling(_, _) { focus.return_to_word(click) }
}

pub fn clear_word() {
  change_sketch(it => it.draft = Draft {})
  focus.begin_step(@season.phase)
}

// Returns false if the word was dropped, and fails with an Objection if it's refused.
pub fn jot(text: Str) -> Bool {
  change_sketch(it => it.jottings.add(saves.dictionary, @season.lawn, text))
}

pub fn remove_jotting(word: Str) {
  change_sketch(it => it.jottings.remove(word))
  if @may_jot { focus.return_to_jotter() }
}

// Moves

fn make_move(move: pure fn(edit Rivalry, Dictionary) fails Refusal) {
  saves.make_move(move)
  focus.begin_step(@season.phase)
}

// The fence is built as this tab shows it, even if another tab has moved it since.
pub fn divide() {
  planned = @planned_fence
  make_move((it, _) => it.season.divide(built_in, planned))
}

pub fn choose(side: Side) { make_move((it, _) => it.season.choose(side)) }

pub fn spell(play: Play) { make_move((it, listed) => it.spell(listed, play)) }

pub fn next_round() { make_move((it, _) => it.season.next_round(built_in)) }

pub fn rematch() {
  seed = saves.new_seed()
  make_move((it, _) => it.rematch(seed))
}

// The step stays the same, so this leaves the focus to the notebook.
pub fn guess(habit: Habit) { saves.make_move((it, _) => it.notebook.guess(habit)) }

// Everything else

pub fn switch_fences() {
  @looking_back_on = if @shown_instead is none { @season.turn() } else { none }
  focus.scroll_to_look_back()
}

pub fn add_word(text: Str) {
  saves.add_word(text)
  if @may_jot { focus.return_to_jotter() } else { focus.begin_step(@season.phase) }
}

pub fn remove_word(word: Str) { saves.remove_word(word) }

pub fn visit(neighbor: Neighbor) { saves.visit(neighbor) }

// A visit from a button that's gone afterward.
pub fn call_on(neighbor: Neighbor) {
  visit(neighbor)
  focus.begin_step(@season.phase)
}

pub fn dismiss_lost_save() {
  saves.dismiss_lost_save()
  focus.begin_step(@season.phase)
}
