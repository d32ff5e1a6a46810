// Whether another fence would have done better with the words that the player had in mind.
import ./dictionary { Dictionary }
import ./divisions { distinct_fences, division, one_division_gives_the_same_sides }
import ./fence { Fence, Side }
import ./jottings { Jottings }
import ./lawn { Lawn }
import ./round { Play }
import ./season { Season }
import ./shortlist { Shortlist }
import ./strategy { choose_side, top_score, words_on }
import ./words { best_word, can_spell, score }

// How a round would go with this fence. A word is empty if none fits.
pub data Outcome { fence: Fence, your_side: Side, your_word: Text, their_word: Text }

pub fn Outcome.lead(self) -> Int { score(@your_word) - score(@their_word) }

pub data LookBack { own_lead: Int, better: Outcome? }

// The best of the player's words on the side that's left, less the neighbor's on the side it takes.
spec fn lead_with(vocabulary: [Text], yours: [Text], lawn: Lawn, fence: Fence) -> Int {
  taken = choose_side(vocabulary, lawn, fence)
  top_score(yours, lawn, fence, taken.opposite()) - top_score(vocabulary, lawn, fence, taken)
}

spec fn leaves_a_word(vocabulary: [Text], yours: [Text], lawn: Lawn, fence: Fence) -> Bool {
  left = lawn.letters_on(fence, choose_side(vocabulary, lawn, fence).opposite())
  yours.any(word => not word.is_empty() and can_spell(word, left))
}

pub fn LookBack.of(season: Season, dictionary: Dictionary, jottings: Jottings) -> LookBack? {
  spec known = season.neighbor.vocabulary(dictionary)

  // There's one just after a round that the player fenced, and has a word from.
  claim (result is not none)
    == (season.phase is :revealed(round)
      and season.past.size % 2 == 0
      and not (round.yours.play.word.is_empty() and jottings.words.is_empty()))

  claim if result is some(look_back) and season.phase is :revealed(round) {
    is_sound(look_back, known, your_words(round.yours.play, jottings), round.lawn, round.fence)
  }

  :revealed(round) = season.phase else return none
  yours = your_words(round.yours.play, jottings)
  if not season.is_your_fence() or yours.is_empty() { return none }
  compare(season.neighbor.vocabulary(dictionary), yours, round.lawn, round.fence)
}

// The word that was played comes first, so that it's the one that's shown if there's a tie.
fn your_words(play: Play, jottings: Jottings) -> List<Text> {
  claim every word: Text {
    result.has(word) == (jottings.words.has(word) or (word == play.word and not word.is_empty()))
  }

  if play.word.is_empty() { jottings.words } else { [play.word] + jottings.words }
}

spec fn is_sound(
  look_back: LookBack,
  known: [Text],
  yours: [Text],
  lawn: Lawn,
  built: Fence,
) -> Bool {
  shown_lead = look_back.better?.lead() else look_back.own_lead
  look_back.own_lead == lead_with(known, yours, lawn, built)
    and every fence: Fence {
      if leaves_a_word(known, yours, lawn, fence) {
        lead_with(known, yours, lawn, fence) <= shown_lead
      }
    }
    and if look_back.better is some(better) {
      better.lead() > look_back.own_lead
        and better.lead() == lead_with(known, yours, lawn, better.fence)
        and yours.has(better.your_word)
        and better == outcome(known, yours, lawn, better.fence)
    }
}

fn compare(vocabulary: [Text], yours: [Text], lawn: Lawn, built: Fence) -> LookBack {
  claim is_sound(result, vocabulary, yours, lawn, built)

  shortlist = Shortlist(words_on(vocabulary, lawn))
  own_lead = quick_outcome(shortlist, yours, lawn, built).lead()
  outcomes = distinct_fences(lawn).map(fence => quick_outcome(shortlist, yours, lawn, fence))
  prove every fence: Fence {
    lead_with(shortlist.words(), yours, lawn, fence) == lead_with(vocabulary, yours, lawn, fence)
      and leaves_a_word(shortlist.words(), yours, lawn, fence)
        == leaves_a_word(vocabulary, yours, lawn, fence)
  }

  prove every fence: Fence {
    outcomes.any(
      it => it.lead() == lead_with(vocabulary, yours, lawn, fence)
        and it.your_word.is_empty() != leaves_a_word(vocabulary, yours, lawn, fence)
    )
  } by {
    some_fence_does_the_same(vocabulary, yours, lawn, fence)
  }

  best = outcomes.filter(it => not it.your_word.is_empty()).max_by(it => it.lead())
  if best is some(found) and found.lead() > own_lead {
    // What's shown is worked out just as a round is, from the whole vocabulary.
    return LookBack { own_lead, better: outcome(vocabulary, yours, lawn, found.fence) }
  }

  LookBack { own_lead, better: none }
}

proof fn some_fence_does_the_same(vocabulary: [Text], yours: [Text], lawn: Lawn, fence: Fence) {
  claim distinct_fences(lawn).any(
    kept => lead_with(vocabulary, yours, lawn, kept) == lead_with(vocabulary, yours, lawn, fence)
      and leaves_a_word(vocabulary, yours, lawn, kept)
        == leaves_a_word(vocabulary, yours, lawn, fence)
  )

  if distinct_fences(lawn).first_where(kept => division(lawn, kept) == division(lawn, fence))
      is some(alike) {
    one_division_gives_the_same_sides(lawn, alike, fence)
  }
}

fn quick_outcome(shortlist: Shortlist, yours: [Text], lawn: Lawn, fence: Fence) -> Outcome {
  claim result.fence == fence and result.lead() == lead_with(shortlist.words(), yours, lawn, fence)
  claim result.your_word.is_empty() != leaves_a_word(shortlist.words(), yours, lawn, fence)

  outcome(shortlist.favorites(lawn, fence), yours, lawn, fence)
}

fn outcome(vocabulary: [Text], yours: [Text], lawn: Lawn, fence: Fence) -> Outcome {
  claim result.fence == fence and result.lead() == lead_with(vocabulary, yours, lawn, fence)
  claim result.your_word.is_empty() != leaves_a_word(vocabulary, yours, lawn, fence)

  taken = choose_side(vocabulary, lawn, fence)
  Outcome {
    fence,
    your_side: taken.opposite(),
    your_word: best_word(yours, lawn.letters_on(fence, taken.opposite())),
    their_word: best_word(vocabulary, lawn.letters_on(fence, taken)),
  }
}

// This plays a round, and then plays it again with the better fence that was shown.
pub fn comes_true(
  season: Season,
  dictionary: Dictionary,
  built: Fence,
  jottings: Jottings,
  play: Play,
  replay: Play,
) -> Bool {
  claim result

  var played = season, replayed = season
  {
    played.divide(dictionary, built)
    played.spell(dictionary, play)
  } catch _ {
    return true
  }

  better = LookBack.of(played, dictionary, jottings)?.better else return true
  replayed.divide(dictionary, better.fence) catch _ { return false }
  if replayed.phase != :spelling(better.fence, better.your_side) { return false }
  if not can_spell(better.your_word, season.lawn.letters_on(better.fence, better.your_side)) {
    return false
  }

  replayed.spell(dictionary, replay) catch _ { return true }
  replayed.phase is :revealed(round) and round.theirs.play.word == better.their_word
}
