// The page's state, and the moves that change it.
import storage
import ./rules/fence { Fence }
import ./rules/neighbors { Neighbor }
import ./rules/orchard { Orchard, Rivalry }

const opening_fence = Fence { angle: 340, offset: 0 }

// A newcomer starts with Pip, and nothing is saved until their first move.
var first_seed = new_seed()
live saved = storage.slot("orchard", Orchard { current: Rivalry(:pip, @first_seed) })

pub live season = @saved.value.current.season

// The fence that the player is still placing.
pub var planned_fence = opening_fence

// The fence that's on the lawn now. There's none once the season is over.
pub live fence: Fence? = match @season.phase {
  :fencing => @planned_fence
  :choosing(built) | :spelling(built, _) => built
  :revealed(round) => round.fence
  :over => none
}

pub fn plan_fence(planned: Fence) { @planned_fence = planned }

pub fn visit(neighbor: Neighbor) {
  seed = new_seed()
  @saved.change(it => it.visit(neighbor, seed))
}

fn new_seed() -> u32 { u32(Random.below(1_000_000_000)) }
