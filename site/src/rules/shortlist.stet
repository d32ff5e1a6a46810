// The words of a vocabulary that a lawn can spell, made ready for trying hundreds of fences at
// once.
import ./fence { Fence, Side }
import ./lawn { Lawn }
import ./strategy { top_score }
import ./words { can_spell, score }

data Entry { word: Text, points: Int, letters: u32 }

pub type Shortlist { entries: List<Entry> }
  claim every entry in @entries {
    entry.points == score(entry.word) and entry.letters == letter_set(entry.word.bytes)
  }

pub fn Shortlist.new(words: [Text]) -> Shortlist {
  claim result.words() == words

  entries = words.map(word => Entry { word, points: score(word), letters: letter_set(word.bytes) })
  Shortlist { entries }
}

pub spec fn Shortlist.words(self) -> [Text] { @entries.map(entry => entry.word) }

// A best word for each side. At this fence, the two stand in for all the rest.
pub fn Shortlist.favorites(self, lawn: Lawn, fence: Fence) -> List<Text> {
  claim every side: Side {
    top_score(result, lawn, fence, side) == top_score(@words(), lawn, fence, side)
  }

  [@best(lawn.letters_on(fence, :sunny)), @best(lawn.letters_on(fence, :shady))]
}

fn Shortlist.best(self, letters: [u8]) -> Text {
  claim (result.is_empty() or @words().has(result)) and can_spell(result, letters)
  claim every word in @words() {
    if can_spell(word, letters) { score(word) <= score(result) }
  }

  // Two cheap tests spare nearly every word the counting of its letters.
  lacking = ~letter_set(letters)
  var best = "", most = 0
  for at, entry in @entries {
    invariant most == score(best) and every done in @entries[..at] {
      if can_spell(done.word, letters) { done.points <= most }
    }

    proof a_word_lacks_no_letter(entry.word, letters)
    if entry.points > most and (entry.letters & lacking) == 0 and can_spell(entry.word, letters) {
      best = entry.word
      most = entry.points
    }
  }

  best
}

proof fn a_word_lacks_no_letter(word: Str, letters: [u8]) {
  claim if can_spell(word, letters) { (letter_set(word.bytes) & ~letter_set(letters)) == 0 }
}

fn letter_set(letters: [u8]) -> u32 {
  claim every letter in letters { (bit_of(letter) & ~result) == 0 }
  claim every others: u32 {
    if letters.all(letter => (bit_of(letter) & others) == 0) { (result & others) == 0 }
  }

  var set: u32 = 0
  for letter in letters { set |= bit_of(letter) }
  set
}

fn bit_of(letter: u8) -> u32 { u32(1) << (letter % 32) }
