// Which letter falls next. Apples that nobody wants pile up over a season, so what falls leans
// against what's already on the grass.
import random { Rng }
import ./words { copies_of, is_vowel, variety_of }

pub type Letter = u8 where 'a' <= it <= 'z'

// Each letter is here about as often as it should fall.
const vowels = "aaaaaaaeeeeeeeeeeiiiiiioooooouuu"

const consonants =
  "bbbccccddddddfffgggghhhhjkkllllllmmmmnnnnnnnppppqrrrrrrrrsssssssttttttttvvwwwxyyyz"

const wanted_vowels = 5
const max_copies = 2

pub fn next_letter(on_grass: [u8], edit rng: Rng) -> Letter {
  proved require on_grass.size < 14
  claim never panics
  claim is_vowel(result) == (on_grass.count(is_vowel) < 5)
  claim copies_of(result, on_grass) < 2

  pool = if on_grass.count(is_vowel) < wanted_vowels { vowels } else { consonants }
  welcome = pool.bytes.filter(letter => is_welcome(letter, on_grass))
  proof some_letter_is_welcome(on_grass)
  proof the_pools_are_unmixed()
  rng.choice(welcome) else panic("a lawn is too small to use up a pool")
}

// Saying this separately spares the prover a long search through both pools.
proof fn the_pools_are_unmixed() {
  claim every letter in vowels.bytes { is_vowel(letter) }
  claim every letter in consonants.bytes { not is_vowel(letter) }
}

proof fn some_letter_is_welcome(on_grass: [u8]) {
  require on_grass.size < 14
  claim if on_grass.count(is_vowel) < wanted_vowels {
    vowels.bytes.filter(letter => is_welcome(letter, on_grass)).size > 0
  }

  claim consonants.bytes.filter(letter => is_welcome(letter, on_grass)).size > 0

  // One of the first three is scarce while a vowel is wanted, and one of the rest always is.
  some_letter_is_scarce(on_grass)
  welcomes_if_scarce(vowels.bytes, 'a', on_grass)
  welcomes_if_scarce(vowels.bytes, 'e', on_grass)
  welcomes_if_scarce(vowels.bytes, 'i', on_grass)
  welcomes_if_scarce(consonants.bytes, 'l', on_grass)
  welcomes_if_scarce(consonants.bytes, 'n', on_grass)
  welcomes_if_scarce(consonants.bytes, 'r', on_grass)
  welcomes_if_scarce(consonants.bytes, 's', on_grass)
  welcomes_if_scarce(consonants.bytes, 't', on_grass)
  welcomes_if_scarce(consonants.bytes, 'd', on_grass)
  welcomes_if_scarce(consonants.bytes, 'b', on_grass)
}

proof fn welcomes_if_scarce(pool: [u8], wanted: u8, on_grass: [u8]) {
  require pool.has(wanted) and variety_of(wanted) is :green | :red
  claim if copies_of(wanted, on_grass) < 2 {
    pool.filter(letter => is_welcome(letter, on_grass)).size > 0
  }
}

// Four vowels can't be two each of three letters, nor thirteen apples two each of seven.
proof fn some_letter_is_scarce(letters: [u8]) {
  claim copies_of('a', letters) + copies_of('e', letters) + copies_of('i', letters)
    <= letters.count(is_vowel)
  claim copies_of('l', letters)
      + copies_of('n', letters)
      + copies_of('r', letters)
      + copies_of('s', letters)
      + copies_of('t', letters)
      + copies_of('d', letters)
      + copies_of('b', letters)
    <= letters.size
}

fn is_welcome(letter: u8, on_grass: [u8]) -> Bool {
  if letter == 'q' and not on_grass.has('u') { return false }

  match variety_of(letter) {
    :green | :red => copies_of(letter, on_grass) < max_copies
    :plum => not on_grass.has(letter)
    :golden => not on_grass.any(other => variety_of(other) == :golden)
  }
}
