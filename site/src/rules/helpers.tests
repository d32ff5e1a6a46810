// A lawn that's laid out by hand, for the tests of several modules.
import json
import ./fence { Fence }
import ./lawn { Apple, Lawn }

// On a lawn from `rows`, this has the top row on its sunny side.
pub const level = Fence { angle: 0, offset: 0 }

// Two rows of seven apples, at y = -100 and y = 100, with ids 0 to 13 in reading order.
pub fn rows(top: Str, bottom: Str) -> Lawn {
  var apples = List<Apple>()
  for id, letter in "{top}{bottom}".bytes {
    at = fence.Point { x: id % 7 * 80 - 240, y: id / 7 * 200 - 100 }
    apples.push(Apple { id, letter, at })
  }

  json.decode<Lawn>(`{"next_id": 14, "apples": ` + json.encode(apples) + "}")
}

pub fn list(words: Str) -> List<Text> { words.words().list().map(word => "{word}") }
