import json
import ./helpers { level, list, rows }
import ./words { can_spell }

fn orchard_round() -> Round {
  dictionary = Dictionary(list("card chord cord law lawn"), list("orchard"))
  lawn = rows("orchard", "lawniuu")
  play = gather("law", lawn.apples_on(level, :shady)) else panic("LAW is there")
  Round(dictionary, :pip, lawn, level, :shady, play)
}

test "the neighbor plays the best word it knows, and the best on each side is revealed" {
  round = orchard_round()
  expect round.theirs.play.word == "card" and round.theirs.best == "orchard"
  expect round.yours.play.word == "law" and round.yours.best == "lawn"
  expect round.yours.neighbors_best == "lawn"
  expect round.spent().map(apple => apple.id) == [7, 8, 9, 2, 4, 1, 6]
}

test "a saved round in which someone spent the other's apples can't be read" {
  saved = json.encode(orchard_round())
  expect json.try_decode<Round>(saved) == orchard_round()
  expect json.try_decode<Round>(saved.replace("shady", "sunny")) is none
}

type FewLetters = u8 where 'a' <= it <= 'd'

test "apples can be gathered for just the words that can be spelled" (
  wanted: List<FewLetters>,
  letters: [FewLetters; 14],
) {
  word = wanted.map(letter => u8(letter)).utf8_lossy()
  text = letters.map(letter => u8(letter)).utf8_lossy()
  pile = rows(text[..7], text[7..]).apples
  expect (gather(word, pile) is not none) == can_spell(word, text.bytes)
}
