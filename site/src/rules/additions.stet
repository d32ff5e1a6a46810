// The words that the player has added to the list.
import json { Json }
import ./words { is_well_formed, typed_word }

pub type Additions { pub readonly words: List<Text> }
  claim every word in @words { is_well_formed(word) }
  // They're in alphabetical order, and none is there twice.
  claim every i in 1..@words.size { @words[i - 1] < @words[i] }

pub Additions is Json

pub fn Additions.new() -> Additions { Additions { words: [] } }

pub fn Additions.add(edit self, text: Str) {
  require is_well_formed(text.trim().lower_ascii())

  // Just that spelling is added, and no word is lost.
  claim every word: Text {
    @words.has(word) == ((old @words).has(word) or word == text.trim().lower_ascii())
  }

  added = typed_word(text)
  if not @words.has(added) {
    @words.insert(@words.partition_point(word => word < added), added)
  }
}

pub fn Additions.remove(edit self, unwanted: Str) {
  claim every word: Text {
    @words.has(word) == ((old @words).has(word) and word != unwanted)
  }

  @words.retain(word => word != unwanted)
}
