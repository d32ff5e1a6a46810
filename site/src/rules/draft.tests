import ./helpers { list, rows }

const few_words = Dictionary(list("ore roar"), list("orchard"))
const sample = rows("orchard", "lawnieu")

fn verdict_on(text: Str, pile: [Apple]) -> Verdict { Draft { text }.verdict(few_words, pile) }

test "a draft says what's wrong with it" {
  top = sample.apples[..7]
  expect verdict_on("  ", top) == :blank
  expect verdict_on("café", top) == :not_letters
  expect verdict_on("ore", top) == :lacking('e', 0)
  expect verdict_on("hoard", top) == :unlisted
  expect verdict_on("hood", top) == :lacking('o', 1)
  expect verdict_on("or", top) == :too_short
  expect verdict_on("chandlier", sample.apples) == :too_long
  expect verdict_on(" Orchard ", top) == :good(Play { word: "orchard", apples: top })
}

test "of two apples with one letter, the one that was picked is the one that's used" {
  top = sample.apples[..7]
  var draft = Draft {}
  for id in [5, 0, 4, 1] { draft.toggle(top[id], top) }
  expect draft.text == "roar"
  expect draft.verdict(few_words, top) is :good(play)
    and play.apples.map(apple => apple.id) == [5, 0, 4, 1]

  draft.toggle(top[5], top)
  expect draft.text == "oar" and draft.apples(top).map(apple => apple.id) == [0, 4, 1]
}

test "an apple from over the fence can't be picked" {
  var draft = Draft { text: "or" }
  draft.toggle(sample.apples[12], sample.apples[..7])
  expect draft.text == "or"
}

type FewLetters = u8 where 'a' <= it <= 'c'

test "the apples that are shown as held are the ones that a good word spends" (
  letters: [FewLetters; 14],
  picks: List<u8>,
) {
  text = letters.map(letter => u8(letter)).utf8_lossy()
  pile = rows(text[..7], text[7..]).apples[..8]
  var draft = Draft {}, held = List<Apple>()
  for pick in picks {
    apple = pile[pick % 8]
    draft.toggle(apple, pile)
    if held.find(apple) is some(at) { held.remove(at) } else { held.push(apple) }
    expect draft.apples(pile) == held
    if held.size >= 3 {
      expect draft.verdict(Dictionary([draft.text], []), pile)
        == :good(Play { word: draft.text, apples: held })
    }
  }
}
