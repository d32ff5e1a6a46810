// What a word is worth, and which words a handful of letters can spell.

pub const shortest_word = 3
pub const longest_word = 8

// Each letter after this many earns a bonus.
pub const plain_length = 4
pub const bonus_per_letter = 2

// An apple's variety follows from its letter, and says what it's worth.
pub table Variety | points: Int {
  green           | 1
  red             | 2
  plum            | 3
  golden          | 5
}

pub table variety_of(letter: u8) -> Variety {
  'j' or 'q' or 'x' or 'z'        => :golden
  'f' or 'k' or 'v' or 'w' or 'y' => :plum
  'b' or 'c' or 'd' or 'g' or 'h' or 'm' or 'p' => :red
  else                            => :green
}

// The word that's meant by what was typed, where capitals and outer spaces don't matter.
pub fn typed_word(text: Str) -> Text { text.trim().lower_ascii() }

pub fn is_well_formed(word: Str) -> Bool {
  3 <= word.size <= 8 and word.bytes.all(letter => letter is 'a'..='z')
}

pub fn is_vowel(letter: u8) -> Bool { letter is 'a' | 'e' | 'i' | 'o' | 'u' }

pub fn length_bonus(length: Size) -> Int { max(length - plain_length, 0) * bonus_per_letter }

// The empty word stands for no word at all, and scores nothing.
pub fn score(word: Str) -> Int {
  claim result >= word.size
  claim (result == 0) == word.is_empty()

  word.bytes.sum(letter => variety_of(letter).points) + length_bonus(word.size)
}

pub fn copies_of(letter: u8, letters: [u8]) -> Int { letters.count(other => other == letter) }

// No letter may be used more often than it's there.
pub fn can_spell(word: Str, letters: [u8]) -> Bool {
  word.bytes.all(letter => copies_of(letter, word.bytes) <= copies_of(letter, letters))
}

// Returns the highest-scoring word that the letters can spell, or the empty word if there's none.
pub fn best_word(words: [Text], letters: [u8]) -> Text {
  claim result.is_empty() or words.has(result)
  claim can_spell(result, letters)
  claim every word in words {
    if can_spell(word, letters) { score(word) <= score(result) }
  }

  // A tie goes to the word that's listed first.
  claim every at, word in words {
    if can_spell(word, letters) and score(word) == score(result) { words[..at + 1].has(result) }
  }

  var best = ""
  for word in words {
    if can_spell(word, letters) and score(word) > score(best) { best = word }
  }

  best
}
