// How a neighbor chooses a side and builds a fence. It sees only the words in its own vocabulary.
import ./fence { Fence, Side }
import ./lawn { Lawn, letters_of }
import ./words { best_word, can_spell, score }

// What the best of these words scores on one side of a fence.
pub spec fn top_score(words: [Text], lawn: Lawn, fence: Fence, side: Side) -> Int {
  score(best_word(words, letters_of(lawn.apples_on(fence, side))))
}

pub fn choose_side(vocabulary: [Text], lawn: Lawn, fence: Fence) -> Side {
  // The neighbor never leaves behind a word that it knows, and that beats its best on this side.
  claim every word in vocabulary {
    if can_spell(word, lawn.letters_on(fence, result.opposite())) {
      score(word) <= score(best_word(vocabulary, lawn.letters_on(fence, result)))
    }
  }

  // A tie goes to the side with more apples, and then to the sunny side.
  claim if top_score(vocabulary, lawn, fence, :sunny)
      == top_score(vocabulary, lawn, fence, :shady) {
    (result == :sunny) == (lawn.apples_on(fence, :sunny).size >= lawn.apples_on(fence, :shady).size)
  }

  sunny = appeal(vocabulary, lawn.letters_on(fence, :sunny))
  shady = appeal(vocabulary, lawn.letters_on(fence, :shady))
  if sunny >= shady { :sunny } else { :shady }
}

fn appeal(vocabulary: [Text], letters: [u8]) -> (Int, Int) {
  (score(best_word(vocabulary, letters)), letters.size)
}

// The neighbor expects to be left the worse side, and so makes that as good as it can. Among fences
// that do as well as each other, it prefers one that shares out the apples evenly.
pub fn build_fence(vocabulary: [Text], lawn: Lawn) -> Fence {
  claim fences_to_try().has(result)
  claim every other in fences_to_try() {
    worse_score(vocabulary, lawn, other) <= worse_score(vocabulary, lawn, result)
  }

  within_reach = words_on(vocabulary, lawn)
  best = fences_to_try().max_by(fence => safety(within_reach, lawn, fence))
  best else panic("there are fences to try")
}

spec fn worse_score(words: [Text], lawn: Lawn, fence: Fence) -> Int {
  min(top_score(words, lawn, fence, :sunny), top_score(words, lawn, fence, :shady))
}

// No other word can be spelled on either side of any fence, so these few stand in for the rest.
pub fn words_on(vocabulary: [Text], lawn: Lawn) -> List<Text> {
  claim every fence: Fence {
    every side: Side {
      top_score(result, lawn, fence, side) == top_score(vocabulary, lawn, fence, side)
    }
  }

  letters = letters_of(lawn.apples)
  vocabulary.filter(word => can_spell(word, letters))
}

fn safety(vocabulary: [Text], lawn: Lawn, fence: Fence) -> (Int, Int) {
  (sunny_score, sunny_count) = appeal(vocabulary, lawn.letters_on(fence, :sunny))
  (shady_score, shady_count) = appeal(vocabulary, lawn.letters_on(fence, :shady))
  (min(sunny_score, shady_score), min(sunny_count, shady_count))
}

fn fences_to_try() -> List<Fence> {
  var fences = List<Fence>()
  for offset in [0, -30, 30, -60, 60] {
    for angle in 0..180 by 10 { fences.push(Fence { angle, offset }) }
  }

  fences
}
