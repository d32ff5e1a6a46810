// What the player has begun with each neighbor, but hasn't played yet.
import json { Json }
import ./draft { Draft }
import ./fence { Fence }
import ./season { Turn }

// Every round starts with the fence here, and with nothing typed.
pub data Sketch is Json { fence: Fence = Fence { angle: 340, offset: 0 }, draft: Draft = Draft {} }

data Page is Json { turn: Turn, sketch: Sketch }

// A sketch is looked up by its turn, so nothing has to clear it when the game moves on.
pub type Sketchbook { pages: List<Page> }
pub Sketchbook is Json

pub fn Sketchbook.new() -> Sketchbook {
  claim every turn: Turn { result.sketch_for(turn) == Sketch {} }

  Sketchbook { pages: [] }
}

pub fn Sketchbook.sketch_for(self, turn: Turn) -> Sketch {
  @pages.first_where(page => page.turn == turn)?.sketch else Sketch {}
}

// There's one page for each neighbor.
pub fn Sketchbook.keep(edit self, turn: Turn, sketch: Sketch) {
  claim @sketch_for(turn) == sketch

  // What was begun with anyone else stays, and this sketch turns up in no other round.
  claim every other: Turn {
    if other.neighbor != turn.neighbor {
      @sketch_for(other) == old @sketch_for(other)
    } else {
      other == turn or @sketch_for(other) == Sketch {}
    }
  }

  @pages.retain(page => page.turn.neighbor != turn.neighbor)
  @pages.insert(0, Page { turn, sketch })
}
