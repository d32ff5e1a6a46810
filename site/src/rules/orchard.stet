// All that the page remembers: how things stand with each neighbor.
import json { Json }
import ./dictionary { Dictionary }
import ./neighbors { Neighbor }
import ./notebook { Notebook }
import ./round { Play }
import ./season { Refusal, Season }

// `earlier_leads` has how far ahead the player finished each season before this one.
pub data Rivalry is Json { season: Season, notebook: Notebook, earlier_leads: List<Int> = [] }

pub fn Rivalry.new(neighbor: Neighbor, seed: u32) -> Rivalry {
  Rivalry { season: Season(neighbor, seed), notebook: Notebook(neighbor) }
}

pub fn Rivalry.spell(edit self, dictionary: Dictionary, play: Play) {
  @season.spell(dictionary, play)
  if @season.phase is :revealed(round) { @notebook.note(round) }
}

// The player's lead at the end of each season that has finished.
pub fn Rivalry.leads(self) -> List<Int> {
  if @season.phase is :over { @earlier_leads + [@season.lead()] } else { @earlier_leads }
}

pub fn Rivalry.wins(self) -> Int { @leads().count(lead => lead > 0) }

pub fn Rivalry.rematch(edit self, seed: u32) {
  // A season can't be walked out of, and starting the next doesn't change the record.
  claim succeeds == (old @season.phase is :over)
  claim @leads() == old @leads()

  if @season.phase is not :over { fail Refusal.out_of_turn }
  @earlier_leads = @leads()
  @season = Season(@season.neighbor, seed)
}

// `current` is with the neighbor who's being visited, and the rest wait as they were left.
pub data Orchard is Json { current: Rivalry, waiting: List<Rivalry> = [] }

pub fn Orchard.with_neighbor(self, neighbor: Neighbor) -> Rivalry? {
  if @current.season.neighbor == neighbor { return @current }
  @waiting.first_where(rivalry => rivalry.season.neighbor == neighbor)
}

// The seed is used only on a first visit.
pub fn Orchard.visit(edit self, neighbor: Neighbor, seed: u32) {
  claim @current.season.neighbor == neighbor

  if @current.season.neighbor == neighbor { return }
  arriving = @with_neighbor(neighbor) else Rivalry(neighbor, seed)
  @waiting.retain(rivalry => rivalry.season.neighbor != neighbor)
  @waiting.push(replace(edit @current, arriving))
}
