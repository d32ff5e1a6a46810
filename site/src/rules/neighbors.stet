// The neighbors, and the words that each of them knows.
import json { Json }
import ./additions { Additions }
import ./dictionary { Dictionary }
import ./words { copies_of, is_vowel }

// Only six of these belong to a neighbor. The others are there so that the player can't work out
// the last neighbor's by elimination.
pub table Habit | description: Str {
  short         | "have four letters or fewer"
  long          | "have five letters or more"
  early         | "begin with a letter from A to F"
  late          | "begin with a letter from S to Z"
  with_a        | "have an A in them"
  with_r        | "have an R in them"
  without_e     | "have no E in them"
  without_s     | "have no S in them"
  one_vowel     | "have just one vowel"
  two_vowels    | "have just two vowels"
  vowel_ending  | "end in a vowel"
  no_repeats    | "never repeat a letter"
}

pub fn Habit.allows(self, word: Str) -> Bool {
  letters = word.bytes
  match self {
    :short => word.size <= 4
    :long => word.size >= 5
    :early => letters.first() is some('a'..='f')
    :late => letters.first() is some('s'..='z')
    :with_a => letters.has('a')
    :with_r => letters.has('r')
    :without_e => not letters.has('e')
    :without_s => not letters.has('s')
    :one_vowel => letters.count(is_vowel) == 1
    :two_vowels => letters.count(is_vowel) == 2
    :vowel_ending => letters.last() is some(last) and is_vowel(last)
    :no_repeats => letters.all(letter => copies_of(letter, letters) == 1)
  }
}

// They're in order, from the easiest to beat to the hardest.
pub table Neighbor | title: Str     | habit: Habit {
  pip              | "Pip"          | :short
  captain          | "Captain Rook" | :one_vowel
  bella            | "Bella"        | :vowel_ending
  odile            | "Odile"        | :without_e
  ames             | "Mr. Ames"     | :early
  quince           | "Dr. Quince"   | :long
}

pub Neighbor is Json
pub Habit is Json

claim every a: Neighbor {
  every b: Neighbor { a == b or a.habit != b.habit }
}

// A vocabulary depends on nothing but the neighbor and the list, so play can't change it.
pub fn Neighbor.vocabulary(self, dictionary: Dictionary) -> List<Text> {
  claim every word in result { dictionary.all.has(word) and @habit.allows(word) }
  claim every word in result { dictionary.everyday.has(word) }
  claim every word in dictionary.everyday { result.has(word) == @habit.allows(word) }

  dictionary.everyday.filter(word => @habit.allows(word))
}

// Nor can the player change it by adding to the list.
pub fn learns_no_added_word(
  neighbor: Neighbor,
  built_in: Dictionary,
  additions: Additions,
) -> Bool {
  claim result

  neighbor.vocabulary(built_in.with_added(additions)) == neighbor.vocabulary(built_in)
}
