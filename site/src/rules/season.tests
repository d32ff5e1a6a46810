import json
import ./dictionary { built_in }
import ./helpers { level, list, rows }
import ./round { gather }
import ./words { best_word }

const few_words = Dictionary(list("card chord cord law lawn"), list("orchard"))

// Pip knows CARD and LAWN, which score the same, and so takes the sunny side.
fn spelling_season() -> Season {
  var season = Season { ..Season(:pip, 1), lawn: rows("orchard", "lawniuu") }
  season.divide(few_words, level)
  season
}

fn play_of(word: Str, season: Season) -> Play {
  gather(word, season.lawn.apples) else panic("the word is on the lawn")
}

test "a word from the neighbor's side, or one that isn't listed, is refused" {
  var season = spelling_season()
  expect season.phase == :spelling(level, :shady)
  expect season.spell(few_words, play_of("cord", season)) fails Refusal.not_your_apples
  expect season.spell(few_words, play_of("win", season)) fails Refusal.not_a_word
  expect season.spell(few_words, Play { word: "lawn" }) fails Refusal.not_your_apples
  expect season.choose(:sunny) fails Refusal.out_of_turn
}

test "a round is counted once, both while it's revealed and afterward" {
  var season = spelling_season()
  season.spell(few_words, Play { word: "law", apples: season.lawn.apples[7..10] })
  expect (season.your_score(), season.their_score()) == (5, 6)
  season.next_round(few_words)
  expect (season.your_score(), season.their_score()) == (5, 6)
  expect season.phase is :choosing(_) and not season.is_your_fence()
  expect season.next_round(few_words) fails Refusal.out_of_turn
}

test "a neighbor fences for the words that it knows, and not for better ones that it doesn't" {
  // A steep fence leaves CAT and DOG whole, and a level one AUDIO and VUGGY, which score more.
  dictionary = Dictionary(list("cat dog audio vuggy"), [])
  for (neighbor, wanted) in [(Neighbor.pip, "cat dog"), (:quince, "audio vuggy")] {
    var season = Season { ..Season(neighbor, 1), lawn: rows("caiiudo", "tuvgyug") }
    season.divide(Dictionary([], []), level)
    season.spell(Dictionary([], []), Play {})
    season.next_round(dictionary)
    :choosing(fence) = season.phase else panic("the second fence is the neighbor's")
    known = neighbor.vocabulary(dictionary)
    found = Side.all.map(side => best_word(known, season.lawn.letters_on(fence, side)))
    expect found.sorted() == list(wanted)
  }
}

test "any season can be played to its end, and saved at every step" (
  neighbor: Neighbor,
  seed: u32,
  fence: Fence,
  side: Side,
) {
  set_time_limit(120s)
  var season = Season(neighbor, seed)
  while season.phase is not :over {
    match season.phase {
      :fencing => season.divide(built_in, fence)
      :choosing(_) => season.choose(side)
      :spelling(built, yours) => {
        word = best_word(built_in.all, season.lawn.letters_on(built, yours))
        pile = season.lawn.apples_on(built, yours)
        season.spell(built_in, gather(word, pile) else panic("a best word can be spelled"))
      }
      else => season.next_round(built_in)
    }

    expect json.try_decode<Season>(json.encode(season)) == season
  }

  expect season.rounds().size == 8
}
