// The apples on the grass.
import json { Json }
import random { Rng }
import ./fence { Fence, Point, Side }
import ./windfall { Letter }
import ./words { copies_of, is_vowel }

pub const apple_count = 14

// Apples fall this near to the center at most, and this near to each other at least.
const spread = 256
const spacing = 82

pub data Apple is Json { key id: Size, letter: Letter, at: Point }

pub fn letters_of(apples: [Apple]) -> List<u8> {
  claim result.size == apples.size and every i in 0..apples.size { result[i] == apples[i].letter }

  apples.map(apple => u8(apple.letter))
}

pub fn are_distinct(apples: [Apple]) -> Bool {
  every later in 0..apples.size {
    every earlier in 0..later { apples[earlier].id != apples[later].id }
  }
}

pub type Lawn { pub readonly apples: List<Apple>, next_id: Size }
  claim @apples.size == apple_count
  claim every apple in @apples { apple.id < @next_id }
  claim are_distinct(@apples)

pub Lawn is Json

// There are five vowels, and no letter three times. That isn't a claim on the type, so that tests
// can lay out other lawns.
pub spec fn Lawn.is_well_mixed(self) -> Bool {
  letters_of(@apples).count(is_vowel) == 5
    and every letter: u8 { copies_of(letter, letters_of(@apples)) <= 2 }
}

// Whether more apples could make these into a lawn that's well mixed.
spec fn leaves_room(letters: [u8]) -> Bool {
  vowels = letters.count(is_vowel)
  vowels <= 5
    and letters.size - vowels <= apple_count - 5
    and every letter: u8 { copies_of(letter, letters) <= 2 }
}

pub fn Lawn.new(edit rng: Rng) -> Lawn {
  claim result.is_well_mixed()

  topped_up([], 0, edit rng)
}

pub fn Lawn.apples_on(self, fence: Fence, side: Side) -> List<Apple> {
  claim every apple in result { @apples.has(apple) and fence.side_of(apple.at) == side }
  claim are_distinct(result)

  @apples.filter(apple => fence.side_of(apple.at) == side)
}

pub fn Lawn.letters_on(self, fence: Fence, side: Side) -> List<u8> {
  letters_of(@apples_on(fence, side))
}

// Whether the whole lawn has the word's letters, wherever the fence runs.
pub fn Lawn.can_spell(self, word: Str) -> Bool { words.can_spell(word, letters_of(@apples)) }

pub proof fn every_apple_is_on_exactly_one_side(lawn: Lawn, fence: Fence) {
  spec sunny = lawn.apples_on(fence, :sunny)
  spec shady = lawn.apples_on(fence, :shady)
  claim every apple in lawn.apples { sunny.has(apple) != shady.has(apple) }
  claim sunny.size + shady.size == 14
}

// Returns the lawn once the spent apples have been carried off, and as many more have fallen.
pub fn Lawn.after(self, spent: [Apple], edit rng: Rng) -> Lawn {
  // An apple stays, with its letter and in its place, unless it was spent.
  claim every apple in @apples { result.apples.has(apple) == not spent.has(apple) }
  claim if @is_well_mixed() { result.is_well_mixed() }

  left = @apples.filter(apple => not spent.has(apple))
  proof spending_adds_no_letter(@apples, spent)
  topped_up(left, @next_id, edit rng)
}

proof fn spending_adds_no_letter(apples: [Apple], spent: [Apple]) {
  spec before = letters_of(apples)
  spec after = letters_of(apples.filter(apple => not spent.has(apple)))
  claim after.count(is_vowel) <= before.count(is_vowel)
  claim after.size - after.count(is_vowel) <= before.size - before.count(is_vowel)
  claim every letter: u8 { copies_of(letter, after) <= copies_of(letter, before) }
}

fn topped_up(left: [Apple], first_id: Size, edit rng: Rng) -> Lawn {
  proved require left.size <= apple_count and every apple in left { apple.id < first_id }
  proved require are_distinct(left)
  claim every apple in left { result.apples.has(apple) }
  claim every apple in result.apples { left.has(apple) or apple.id >= first_id }
  claim if leaves_room(letters_of(left)) { result.is_well_mixed() }

  var apples: List<Apple> = left, next_id = first_id
  while apples.size < apple_count {
    invariant if leaves_room(letters_of(left)) { leaves_room(letters_of(apples)) }

    letter = windfall.next_letter(letters_of(apples), edit rng)
    apples.push(Apple { id: next_id, letter, at: roomy_spot(apples, edit rng) })
    next_id += 1
  }

  Lawn { apples, next_id }
}

// Taking the best of a few spots spreads the apples over the lawn.
fn roomy_spot(apples: [Apple], edit rng: Rng) -> Point {
  var spots = List<Point>()
  for _ in 0..3 { spots.push(clear_spot(apples, edit rng)) }
  best = spots.max_by(spot => apples.map(apple => squared_distance(apple.at, spot)).min() else 0)
  best else panic("three spots were tried")
}

// There always is such a spot. To cover a circle, thirteen discs need over a third of its radius.
fn clear_spot(apples: [Apple], edit rng: Rng) -> Point {
  center = Point { x: 0, y: 0 }
  loop {
    spot = Point { x: rng.between(-spread, spread), y: rng.between(-spread, spread) }
    is_crowded = apples.any(apple => are_within(spacing, apple.at, spot))
    if are_within(spread, center, spot) and not is_crowded { return spot }
  }
}

fn are_within(distance: Int, a: Point, b: Point) -> Bool {
  squared_distance(a, b) < distance * distance
}

fn squared_distance(a: Point, b: Point) -> Int {
  (across, down) = (a.x - b.x, a.y - b.y)
  across * across + down * down
}
