// Which letter falls next. Apples that nobody wants pile up over a season, so what falls leans
// against what's already on the grass.
import random { Rng }
import ./words { copies_of, is_vowel, variety_of }

pub type Letter = u8 where 'a' <= it <= 'z'

// Each letter is here about as often as it should fall.
const vowels = "aaaaaaaeeeeeeeeeeiiiiiioooooouuu"

const consonants =
  "bbbccccddddddfffgggghhhhjkkllllllmmmmnnnnnnnppppqrrrrrrrrsssssssttttttttvvwwwxyyyz"

const wanted_vowels = 5
const max_copies = 2

pub fn next_letter(on_grass: [u8], edit rng: Rng) -> Letter {
  claim is_vowel(result) == (on_grass.count(is_vowel) < 5)
  claim copies_of(result, on_grass) < 2

  pool = if on_grass.count(is_vowel) < wanted_vowels { vowels } else { consonants }
  welcome = pool.bytes.filter(letter => is_welcome(letter, on_grass))
  rng.choice(welcome) else panic("a lawn is too small to use up a pool")
}

fn is_welcome(letter: u8, on_grass: [u8]) -> Bool {
  if letter == 'q' and not on_grass.has('u') { return false }

  match variety_of(letter) {
    :green | :red => copies_of(letter, on_grass) < max_copies
    :plum => not on_grass.has(letter)
    :golden => not on_grass.any(other => variety_of(other) == :golden)
  }
}
