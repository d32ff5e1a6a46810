// The words that the player has jotted down, and where a fence leaves each of them.
import json { Json }
import ./dictionary { Dictionary }
import ./draft { Draft, Verdict }
import ./fence { Fence }
import ./lawn { Lawn, letters_of }
import ./words { can_spell, score }

pub const max_jottings = 6

pub type Jottings { pub readonly words: List<Text> }
  // There's room for six, and none is there twice.
  claim @words.size <= 6
  // allow(slow-guard): there are six at most.
  claim every later in 0..@words.size {
    every earlier in 0..later { @words[earlier] != @words[later] }
  }

pub Jottings is Json

pub type Objection = unfit(Verdict) | repeated | full

pub fn Jottings.new() -> Jottings { Jottings { words: [] } }

pub fn Jottings.add(edit self, dictionary: Dictionary, lawn: Lawn, text: Str) {
  spec typed = text.trim().lower_ascii()
  spec qualifies = dictionary.all.has(typed) and can_spell(typed, letters_of(lawn.apples))
  claim succeeds == (qualifies and not (old @words).has(typed) and (old @words).size < 6)
  claim if succeeds { @words == old @words + [typed] } else { identical(self, old self) }

  verdict = Draft { text }.verdict(dictionary, lawn.apples)
  :good(play) = verdict else fail Objection.unfit(verdict)
  if @words.has(play.word) { fail Objection.repeated }
  if @words.size == max_jottings { fail Objection.full }
  @words.push(play.word)
}

pub fn Jottings.remove(edit self, unwanted: Str) {
  claim every word: Text {
    @words.has(word) == ((old @words).has(word) and word != unwanted)
  }

  @words.retain(word => word != unwanted)
}

// The jottings that are listed, and that every one of these lawns can spell.
pub fn Jottings.listed_and_on(self, dictionary: Dictionary, lawns: [Lawn]) -> Jottings {
  claim every word: Text {
    result.words.has(word)
      == (@words.has(word) and dictionary.all.has(word) and lawns.all(lawn => lawn.can_spell(word)))
  }

  Jottings {
    words: @words.filter(
      word => dictionary.all.has(word) and lawns.all(lawn => lawn.can_spell(word))
    ),
  }
}

pub fn Jottings.by_score(self) -> List<Text> {
  claim is_permutation(result, @words)
  claim every i in 1..result.size {
    score(result[i - 1]) > score(result[i])
      or (score(result[i - 1]) == score(result[i]) and result[i - 1] <= result[i])
  }

  @words.sorted_by(word => (-score(word), word))
}

pub type Place = sunny | shady | both | cut

pub fn place_of(word: Str, lawn: Lawn, fence: Fence) -> Place {
  // A jotting is shown on a side exactly when that side's apples can spell it.
  claim (result is :sunny | :both) == can_spell(word, letters_of(lawn.apples_on(fence, :sunny)))
  claim (result is :shady | :both) == can_spell(word, letters_of(lawn.apples_on(fence, :shady)))

  is_sunny = can_spell(word, lawn.letters_on(fence, :sunny))
  is_shady = can_spell(word, lawn.letters_on(fence, :shady))
  match (is_sunny, is_shady) {
    (true, true) => :both
    (true, false) => :sunny
    (false, true) => :shady
    (false, false) => :cut
  }
}
