// Lawns, fences and rounds that are laid out by hand, for the tests of the rules and of the page.
import json
import ./dictionary { built_in }
import ./fence { Fence }
import ./lawn { Apple, Lawn }
import ./neighbors { Neighbor }
import ./round { Play, Round }

// On a lawn from `rows`, this has the top row on its sunny side.
pub const level = Fence { angle: 0, offset: 0 }

// And this has all fourteen apples there.
pub const along_the_hedge = Fence { angle: 0, offset: 220 }

// Two rows of seven apples, at y = -100 and y = 100, with ids 0 to 13 in reading order.
pub fn rows(top: Str, bottom: Str) -> Lawn {
  var apples = List<Apple>()
  for id, letter in "{top}{bottom}".bytes {
    at = fence.Point { x: id % 7 * 80 - 240, y: id / 7 * 200 - 100 }
    apples.push(Apple { id, letter, at })
  }

  lawn_of(apples)
}

// Fourteen apples as near to the hedge as they can fall, with id 0 at the bottom.
pub fn ring(letters: Str) -> Lawn {
  var apples = List<Apple>()
  for id, letter in letters.bytes {
    turn = (F64(id) * 360.0 / 14.0).to_radians()
    x = (255.0 * turn.sin()).to_int_clamped(-255, 255)
    y = (255.0 * turn.cos()).to_int_clamped(-255, 255)
    apples.push(Apple { id, letter, at: fence.Point { x, y } })
  }

  lawn_of(apples)
}

fn lawn_of(apples: List<Apple>) -> Lawn {
  json.decode<Lawn>(`{"next_id": 14, "apples": ` + json.encode(apples) + "}")
}

// A round in which the player had the sunny side, and passed.
pub fn passed_round(neighbor: Neighbor, lawn: Lawn, fence: Fence = level) -> Round {
  Round(built_in, neighbor, lawn, fence, :sunny, Play {})
}

pub fn list(words: Str) -> List<Text> { words.words().list().map(word => "{word}") }
