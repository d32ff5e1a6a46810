import json
import ./helpers { rows }
import ./words { copies_of, is_vowel }

fn expect_playable(lawn: Lawn) {
  letters = letters_of(lawn.apples)
  expect letters.count(is_vowel) == 5
  expect letters.all(letter => copies_of(letter, letters) <= 2)
  expect letters.count(letter => "jqxz".bytes.has(letter)) <= 1

  for i, apple in lawn.apples {
    expect F64(apple.at.x).hypot(F64(apple.at.y)) <= 256.0
    for other in lawn.apples[..i] {
      expect F64(apple.at.x - other.at.x).hypot(F64(apple.at.y - other.at.y)) >= 82.0
    }
  }
}

test "apples fall apart from each other, in a mix that can be spelled with" (
  seed: Int,
  harvests: List<[Bool; 14]>,
) {
  var rng = random.new(seed)
  var lawn = Lawn(edit rng)
  expect_playable(lawn)

  for is_spent in harvests {
    var spent = List<Apple>()
    for i, apple in lawn.apples {
      if is_spent[i] { spent.push(apple) }
    }

    lawn = lawn.after(spent, edit rng)
    expect_playable(lawn)
  }
}

test "spent apples are replaced, and the rest stay where they were" {
  var rng = random.new(1)
  before = Lawn(edit rng)
  after = before.after(before.apples[..3], edit rng)
  expect after.apples[..11] == before.apples[3..]
  expect after.apples[11..].map(apple => apple.id) == [14, 15, 16]
}

test "a saved lawn that has one apple twice can't be read" {
  saved = json.encode(rows("orchard", "lawniuu"))
  expect json.try_decode<Lawn>(saved) is not none
  expect json.try_decode<Lawn>(saved.replace(`"id":13`, `"id":12`)) is none
}
