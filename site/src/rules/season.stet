// Eight rounds against one neighbor, on one lawn.
import json { Json }
import random
import ./dictionary { Dictionary }
import ./fence { Fence, Side }
import ./lawn { Lawn }
import ./neighbors { Neighbor }
import ./round { Play, Round }
import ./strategy { build_fence, choose_side }
import ./words

pub const round_count = 8

// A round begins with `fencing` if it's the player's turn to divide, and otherwise with `choosing`.
pub type Phase =
  | fencing
  | choosing(Fence)
  | spelling(fence: Fence, your_side: Side)
  | revealed(Round)
  | over

pub Phase is Json

pub type Refusal = out_of_turn | not_your_apples | not_a_word

pub type Season {
  pub readonly neighbor: Neighbor,
  seed: u32,
  pub readonly lawn: Lawn,
  pub readonly phase: Phase,
  pub readonly past: List<Round>,
}
  claim @past.size <= round_count and (@phase is :over) == (@past.size == round_count)
  // The roles reverse after each round, and whoever divides doesn't choose.
  claim if @phase is :fencing { @past.size % 2 == 0 }
  claim if @phase is :choosing(_) { @past.size % 2 == 1 }
  claim if @phase is :revealed(round) { round.lawn == @lawn }

pub Season is Json

pub fn Season.new(neighbor: Neighbor, seed: u32) -> Season {
  claim result.neighbor == neighbor and result.phase is :fencing and result.past.is_empty()
  claim result.lawn.is_well_mixed()

  var rng = random.stream(seed, 0)
  Season { neighbor, seed, lawn: Lawn(edit rng), phase: :fencing, past: [] }
}

// This tells one round of one season from every other.
pub data Turn is Json { neighbor: Neighbor, seed: u32, round: Size }

// Whether this is an earlier round of the same season.
pub fn Turn.is_before(self, other: Turn) -> Bool {
  @neighbor == other.neighbor and @seed == other.seed and @round < other.round
}

pub fn Season.turn(self) -> Turn { Turn { neighbor: @neighbor, seed: @seed, round: @past.size } }

pub fn Season.is_your_fence(self) -> Bool { @past.size % 2 == 0 }

// The rounds whose words have been played.
pub fn Season.rounds(self) -> List<Round> {
  if @phase is :revealed(round) { @past + [round] } else { @past }
}

// The lawn of this round and of each later one, up to the present.
pub fn Season.lawns_from(self, round: Size) -> List<Lawn> {
  proved require round <= @past.size

  @past[round..].map(played => played.lawn) + [@lawn]
}

pub fn Season.your_score(self) -> Int { @rounds().sum(round => round.yours.play.score()) }

pub fn Season.their_score(self) -> Int { @rounds().sum(round => round.theirs.play.score()) }

pub fn Season.lead(self) -> Int { @your_score() - @their_score() }

// The player builds a fence, and is left the side that the neighbor doesn't want.
pub fn Season.divide(edit self, dictionary: Dictionary, fence: Fence) {
  spec wanted = choose_side((old @neighbor).vocabulary(dictionary), old @lawn, fence)
  claim succeeds == (old @phase is :fencing)
  claim if succeeds {
    self == Season { ..old self, phase: :spelling(fence, wanted.opposite()) }
  }

  claim if fails { identical(self, old self) }

  if @phase is not :fencing { fail Refusal.out_of_turn }
  their_side = choose_side(@neighbor.vocabulary(dictionary), @lawn, fence)
  @phase = :spelling(fence, their_side.opposite())
}

// The player takes a side of the neighbor's fence.
pub fn Season.choose(edit self, side: Side) {
  claim match old @phase {
    :choosing(fence) => succeeds and self == Season { ..old self, phase: :spelling(fence, side) }
    else => fails and identical(self, old self)
  }

  :choosing(fence) = @phase else fail Refusal.out_of_turn
  @phase = :spelling(fence, side)
}

// The player spells a word or passes, and the neighbor answers.
pub fn Season.spell(edit self, dictionary: Dictionary, play: Play) {
  spec is_listed = play.word.is_empty() or dictionary.all.has(play.word)
  claim match old @phase {
    :spelling(fence, side) =>
      succeeds == (is_listed and play.comes_from(@lawn.apples_on(fence, side)))
    else => fails
  }

  claim if succeeds and old @phase is :spelling(fence, side) {
    @phase == :revealed(Round(dictionary, @neighbor, @lawn, fence, side, play))
  }

  // Each player's total goes up by their own word.
  claim if succeeds and @phase is :revealed(round) {
    @your_score() == old @your_score() + words.score(play.word)
      and @their_score() == old @their_score() + words.score(round.theirs.play.word)
  }

  claim self == Season { ..old self, phase: @phase }
  claim if fails { identical(self, old self) }

  :spelling(fence, side) = @phase else fail Refusal.out_of_turn
  if not play.comes_from(@lawn.apples_on(fence, side)) { fail Refusal.not_your_apples }
  if not play.word.is_empty() and not dictionary.all.has(play.word) { fail Refusal.not_a_word }
  @phase = :revealed(Round(dictionary, @neighbor, @lawn, fence, side, play))
}

// More apples fall, and the roles reverse.
pub fn Season.next_round(edit self, dictionary: Dictionary) {
  claim succeeds == (old @phase is :revealed(_))
  claim if old @phase is :revealed(round) {
    @past == old @past + [round] and every apple in old @lawn.apples {
      @lawn.apples.has(apple) == not round.spent().has(apple)
    }
  }

  claim if (old @lawn).is_well_mixed() { @lawn.is_well_mixed() }

  // The neighbor fences the new lawn, with only its own words in mind.
  claim if succeeds and @phase is :choosing(fence) {
    fence == build_fence(@neighbor.vocabulary(dictionary), @lawn)
  }

  claim @neighbor == old @neighbor
  claim @your_score() == old @your_score() and @their_score() == old @their_score()
  claim if succeeds { @phase is :fencing | :choosing(_) | :over }
  claim (@phase is :over) == (@past.size == 8)
  claim if fails { identical(self, old self) }

  :revealed(round) = @phase else fail Refusal.out_of_turn
  past = @past + [round]
  var rng = random.stream(@seed, past.size)
  lawn = @lawn.after(round.spent(), edit rng)
  phase: Phase = if past.size == round_count {
    :over
  } else if past.size % 2 == 0 {
    :fencing
  } else {
    :choosing(build_fence(@neighbor.vocabulary(dictionary), lawn))
  }

  self = Season { ..self, lawn, phase, past }
}
