// All that the page remembers: how things stand with each neighbor.
import json { Json }
import ./neighbors { Neighbor }
import ./season { Season }

pub data Rivalry is Json { season: Season }

pub fn Rivalry.new(neighbor: Neighbor, seed: u32) -> Rivalry {
  Rivalry { season: Season(neighbor, seed) }
}

// `current` is with the neighbor who's being visited, and the rest wait as they were left.
pub data Orchard is Json { current: Rivalry, waiting: List<Rivalry> = [] }

pub fn Orchard.with_neighbor(self, neighbor: Neighbor) -> Rivalry? {
  if @current.season.neighbor == neighbor { return @current }
  @waiting.first_where(rivalry => rivalry.season.neighbor == neighbor)
}

// The seed is used only on a first visit.
pub fn Orchard.visit(edit self, neighbor: Neighbor, seed: u32) {
  claim @current.season.neighbor == neighbor

  if @current.season.neighbor == neighbor { return }
  arriving = @with_neighbor(neighbor) else Rivalry(neighbor, seed)
  @waiting.retain(rivalry => rivalry.season.neighbor != neighbor)
  @waiting.push(replace(edit @current, arriving))
}
