// The page's state, and the moves that change it.
import ./rules/fence { Fence }
import ./rules/season { Season }

const opening_fence = Fence { angle: 340, offset: 0 }

pub var season = Season(:pip, u32(Random.below(1_000_000)))

// The fence that the player is still placing.
pub var planned_fence = opening_fence

// The fence that's on the lawn now. There's none once the season is over.
pub live fence: Fence? = match @season.phase {
  :fencing => @planned_fence
  :choosing(built) | :spelling(built, _) => built
  :revealed(round) => round.fence
  :over => none
}

pub fn plan_fence(planned: Fence) { @planned_fence = planned }
