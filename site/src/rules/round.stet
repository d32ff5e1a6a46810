// One division of the lawn, and what each side made of it.
import json { Json }
import ./dictionary { Dictionary }
import ./fence { Fence, Side }
import ./lawn { Apple, Lawn, are_distinct, letters_of }
import ./neighbors { Neighbor }
import ./words { best_word, can_spell, copies_of }

// A word and the apples that spell it. Someone who passes plays the empty word.
pub data Play is Json { word: Text = "", apples: List<Apple> = [] }

pub fn Play.score(self) -> Int { words.score(@word) }

// Whether the apples spell the word, and each is a different apple from the pile.
pub fn Play.comes_from(self, pile: [Apple]) -> Bool {
  letters_of(@apples) == @word.bytes
    and @apples.all(apple => pile.has(apple) and @apples.count(other => other == apple) == 1)
}

// Takes an apple for each letter, and prefers those that come first in the pile.
pub fn gather(word: Str, pile: [Apple]) -> Play? {
  claim if result is some(play) { play.word == word and play.comes_from(pile) }
  claim if are_distinct(pile) { (result is not none) == can_spell(word, letters_of(pile)) }

  var apples = List<Apple>()
  for at, letter in word.bytes {
    // The hand has one of the pile's apples for each letter so far, so it runs out only when the
    // word needs more of a letter than the pile has.
    invariant if are_distinct(pile) {
      every each_letter: u8 {
        taken(each_letter, apples, pile) == copies_of(each_letter, word.bytes[..at])
      }
    }

    proof all_are_taken(letter, apples, pile)
    next = try pile.first_where(apple => apple.letter == letter and not apples.has(apple))
    prove every each_letter: u8 {
      if are_distinct(pile) {
        taken(each_letter, apples + [next], pile)
          == taken(each_letter, apples, pile) + Int(each_letter == letter)
      }
    } by {
      one_more_is_taken(each_letter, apples, next, pile)
    }

    apples.push(next)
  }

  Play { word, apples }
}

// How many of the pile's apples with this letter are in the hand.
spec fn taken(letter: u8, hand: [Apple], pile: [Apple]) -> Int {
  pile.count(apple => apple.letter == letter and hand.has(apple))
}

proof fn all_are_taken(letter: u8, hand: [Apple], pile: [Apple]) {
  claim taken(letter, hand, pile) <= copies_of(letter, letters_of(pile))
  claim if pile.all(apple => apple.letter != letter or hand.has(apple)) {
    taken(letter, hand, pile) == copies_of(letter, letters_of(pile))
  }
}

proof fn one_more_is_taken(letter: u8, hand: [Apple], next: Apple, pile: [Apple]) {
  require pile.has(next) and not hand.has(next)
  claim if are_distinct(pile) {
    taken(letter, hand + [next], pile) == taken(letter, hand, pile) + Int(letter == next.letter)
  }
}

// What's revealed about one side: the best word on the list, and the best that the neighbor knows.
pub data Share is Json { play: Play, best: Text, neighbors_best: Text }

pub type Round {
  pub readonly lawn: Lawn,
  pub readonly fence: Fence,
  pub readonly your_side: Side,
  pub readonly yours: Share,
  pub readonly theirs: Share,
}
  // An apple can be spent only by the owner of its side.
  claim @yours.play.comes_from(@lawn.apples_on(@fence, @your_side))
  claim @theirs.play.comes_from(@lawn.apples_on(@fence, @your_side.opposite()))

pub Round is Json

pub fn Round.new(
  dictionary: Dictionary,
  neighbor: Neighbor,
  lawn: Lawn,
  fence: Fence,
  your_side: Side,
  play: Play,
) -> Round {
  proved require play.comes_from(lawn.apples_on(fence, your_side))
  spec known = neighbor.vocabulary(dictionary)
  spec your_letters = lawn.letters_on(fence, your_side)
  spec their_letters = lawn.letters_on(fence, your_side.opposite())
  claim result.lawn == lawn and result.fence == fence and result.your_side == your_side
  claim result.yours.play == play
  claim result.theirs.play.word == best_word(known, their_letters)
  claim result.yours.best == best_word(dictionary.all, your_letters)
  claim result.theirs.best == best_word(dictionary.all, their_letters)
  claim result.yours.neighbors_best == best_word(known, your_letters)
  claim result.theirs.neighbors_best == result.theirs.play.word

  claim never panics

  // The neighbor never makes a word up, or beats the word that's revealed as the best.
  claim result.theirs.play.word.is_empty() or dictionary.all.has(result.theirs.play.word)
  claim result.theirs.play.score() <= words.score(result.theirs.best)

  // It never says a coarse word, and the reveal names one only if no other word scores as much.
  claim not dictionary.coarse.has(result.theirs.play.word)
  claim is_coarse_only_if_unmatched(result.yours.best, dictionary, your_letters)
  claim is_coarse_only_if_unmatched(result.theirs.best, dictionary, their_letters)

  vocabulary = neighbor.vocabulary(dictionary)
  your_pile = lawn.apples_on(fence, your_side)
  their_pile = lawn.apples_on(fence, your_side.opposite())
  their_word = best_word(vocabulary, letters_of(their_pile))
  their_play = gather(their_word, their_pile) else panic("a best word can be spelled")
  yours = share(dictionary, vocabulary, your_pile, play)
  theirs = share(dictionary, vocabulary, their_pile, their_play)
  Round { lawn, fence, your_side, yours, theirs }
}

spec fn is_coarse_only_if_unmatched(best: Str, dictionary: Dictionary, letters: [u8]) -> Bool {
  not dictionary.coarse.has(best) or every word in dictionary.all {
    if can_spell(word, letters) and not dictionary.coarse.has(word) {
      words.score(word) < words.score(best)
    }
  }
}

fn share(dictionary: Dictionary, vocabulary: [Text], pile: [Apple], play: Play) -> Share {
  letters = letters_of(pile)
  best = best_word(dictionary.all, letters)
  Share { play, best, neighbors_best: best_word(vocabulary, letters) }
}

// How far the player outscored the neighbor, which is negative if the neighbor won.
pub fn Round.lead(self) -> Int { @yours.play.score() - @theirs.play.score() }

pub fn Round.spent(self) -> List<Apple> {
  claim every apple: Apple {
    result.has(apple) == (@yours.play.apples.has(apple) or @theirs.play.apples.has(apple))
  }

  @yours.play.apples + @theirs.play.apples
}

pub proof fn nobody_spends_anothers_apple(round: Round) {
  claim every apple in round.yours.play.apples {
    round.fence.side_of(apple.at) == round.your_side and not round.theirs.play.apples.has(apple)
  }

  claim every apple in round.theirs.play.apples { round.fence.side_of(apple.at) != round.your_side }
}

pub proof fn each_letter_costs_an_apple_of_the_lawn(round: Round) {
  claim every play in [round.yours.play, round.theirs.play] {
    play.apples.size == play.word.size and every i, apple in play.apples {
      round.lawn.apples.has(apple)
        and apple.letter == play.word[i]
        and not play.apples[..i].has(apple)
    }
  }
}
