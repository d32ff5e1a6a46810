// All that the page remembers: how things stand with each neighbor.
import json { Json }
import ./dictionary { Dictionary }
import ./draft { Draft }
import ./forecast { Forecast }
import ./lawn { letters_of }
import ./neighbors { Neighbor }
import ./notebook { Notebook }
import ./round { Play, Round }
import ./season { Refusal, Season }
import ./words { can_spell }

// `earlier_leads` has how far ahead the player finished each season before this one.
pub data Rivalry is Json { season: Season, notebook: Notebook, earlier_leads: List<Int> = [] }

pub fn Rivalry.new(neighbor: Neighbor, seed: u32) -> Rivalry {
  claim result.season.neighbor == neighbor and result.notebook.neighbor == neighbor

  Rivalry { season: Season(neighbor, seed), notebook: Notebook(neighbor) }
}

pub fn Rivalry.spell(edit self, dictionary: Dictionary, play: Play) {
  spec before = old @season
  spec is_listed = play.word.is_empty() or dictionary.all.has(play.word)
  claim match before.phase {
    :spelling(fence, side) =>
      succeeds == (is_listed and play.comes_from(before.lawn.apples_on(fence, side)))
    else => fails
  }

  claim if succeeds and before.phase is :spelling(fence, side) {
    @season.phase == :revealed(Round(dictionary, before.neighbor, before.lawn, fence, side, play))
  }

  claim @season.neighbor == before.neighbor and @season.past == before.past
  claim @earlier_leads == old @earlier_leads and @notebook.neighbor == old @notebook.neighbor
  claim if fails { identical(self, old self) }

  // A round earns a guess, and the notebook never credits the neighbor with a word it doesn't know.
  claim if succeeds {
    @notebook.may_guess and @notebook.is_solved == old @notebook.is_solved
  }

  claim every word in @notebook.known {
    (old @notebook.known).has(word) or before.neighbor.vocabulary(dictionary).has(word)
  }

  // Nor does it write down a coarse word, whoever played it.
  claim every word in @notebook.known + @notebook.missed {
    not dictionary.coarse.has(word) or (old @notebook.known + old @notebook.missed).has(word)
  }

  @season.spell(dictionary, play)
  if @season.phase is :revealed(round) { @notebook.note(dictionary, round) }
}

// This takes the page's path from what's typed to what's played.
pub fn accepts_a_listed_word_of_your_apples(
  take rivalry: Rivalry,
  dictionary: Dictionary,
  draft: Draft,
) -> Bool {
  claim succeeds and result

  :spelling(fence, side) = rivalry.season.phase else return true
  yours = rivalry.season.lawn.apples_on(fence, side)
  word = draft.text.trim().lower_ascii()
  if not dictionary.all.has(word) or not can_spell(word, letters_of(yours)) { return true }

  :good(play) = draft.verdict(dictionary, yours) else return false
  rivalry.spell(dictionary, play)
  rivalry.season.phase is :revealed(round) and round.yours.play.word == word
}

// Working out a neighbor's habit earns a look at which side it would take of a planned fence.
pub fn Rivalry.forecast(self, dictionary: Dictionary) -> Forecast? {
  claim (result is not none) == (@notebook.is_solved and @season.phase is :fencing)
  claim if result is some(forecast) { forecast == Forecast(@season, dictionary) }

  if not @notebook.is_solved or @season.phase is not :fencing { return none }
  Forecast(@season, dictionary)
}

// It also earns an answer to whether the neighbor knows a word.
pub fn Rivalry.knows(self, dictionary: Dictionary, word: Str) -> Bool? {
  claim (result is not none) == @notebook.is_solved
  claim if result is some(is_known) {
    is_known == @season.neighbor.vocabulary(dictionary).has(word)
  }

  if not @notebook.is_solved { return none }
  @season.neighbor.habit.allows(word) and dictionary.everyday.has(word)
}

// The player's lead at the end of each season that has finished.
pub fn Rivalry.leads(self) -> List<Int> {
  claim result.size == @earlier_leads.size + Int(@season.phase is :over)
  claim result[..@earlier_leads.size] == @earlier_leads

  if @season.phase is :over { @earlier_leads + [@season.lead()] } else { @earlier_leads }
}

pub fn Rivalry.wins(self) -> Int { @leads().count(lead => lead > 0) }

pub fn Rivalry.rematch(edit self, seed: u32) {
  // A season can't be walked out of, and starting the next doesn't change the record.
  claim succeeds == (old @season.phase is :over)
  claim @leads() == old @leads()
  claim if succeeds {
    @earlier_leads == old @earlier_leads + [old @season.your_score() - old @season.their_score()]
  }

  claim @notebook == old @notebook
  claim if succeeds {
    @season == Season(old @season.neighbor, seed)
  } else {
    identical(self, old self)
  }

  if @season.phase is not :over { fail Refusal.out_of_turn }
  @earlier_leads = @leads()
  @season = Season(@season.neighbor, seed)
}

// `current` is with the neighbor who's being visited, and the rest wait as they were left.
pub data Orchard is Json { current: Rivalry, waiting: List<Rivalry> = [] }

pub fn Orchard.with_neighbor(self, neighbor: Neighbor) -> Rivalry? {
  if @current.season.neighbor == neighbor { return @current }
  @waiting.first_where(rivalry => rivalry.season.neighbor == neighbor)
}

// The seed is used only on a first visit.
pub fn Orchard.visit(edit self, neighbor: Neighbor, seed: u32) {
  claim @current.season.neighbor == neighbor
  claim @current == (old @with_neighbor(neighbor) else Rivalry(neighbor, seed))

  // Nothing that was played against anyone else is lost.
  claim every other: Neighbor {
    other == neighbor or @with_neighbor(other) == old @with_neighbor(other)
  }

  if @current.season.neighbor == neighbor { return }
  arriving = @with_neighbor(neighbor) else Rivalry(neighbor, seed)
  @waiting.retain(rivalry => rivalry.season.neighbor != neighbor)
  @waiting.insert(0, replace(edit @current, arriving))
}
