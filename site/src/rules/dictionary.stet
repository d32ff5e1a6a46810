// The built-in list, which is put together from the files in site/words when the page is built,
// and the same list with the player's own words in it.
import ./additions { Additions }
import ./inflection { Pattern }
import ./words { is_well_formed, longest_word, shortest_word }

// The player may spell any word in `all`. A neighbor's vocabulary is a part of `everyday`.
pub type Dictionary {
  pub readonly all: List<Text>,
  pub readonly everyday: List<Text>,
  pub readonly coarse: List<Text>,
}
  claim every word in @everyday { @all.has(word) and not @coarse.has(word) }
  claim every word in @coarse { @all.has(word) }
  // As many words as are everyday come before the first coarse one.
  claim @everyday.size <= @all.size and every i in 0..@everyday.size { not @coarse.has(@all[i]) }
  // The coarse words come last, so that they lose every tie for the best word.
  claim every later in 0..@all.size {
    every earlier in 0..later { not @coarse.has(@all[earlier]) or @coarse.has(@all[later]) }
  }
  // Whatever is listed can be typed, and has from 3 to 8 letters.
  claim every word in @all { is_well_formed(word) }

// A word in `coarse` is coarse even if another list has it, since a harmless stem can give one.
pub fn Dictionary.new(everyday: [Text], uncommon: [Text], coarse: [Text] = []) -> Dictionary {
  require everyday.all(word => is_well_formed(word)) and uncommon.all(word => is_well_formed(word))
  require coarse.all(word => is_well_formed(word))
  claim result.everyday == without(everyday, coarse) and result.coarse == coarse
  claim result.all == result.everyday + without(uncommon, coarse) + coarse

  // The everyday words come first, so that one of them is the best word if there's a tie.
  polite = without(everyday, coarse)
  Dictionary { all: polite + without(uncommon, coarse) + coarse, everyday: polite, coarse }
}

fn without(listed: [Text], unwanted: [Text]) -> List<Text> {
  claim every word: Text {
    result.has(word) == (listed.has(word) and not unwanted.has(word))
  }

  listed.filter(word => not unwanted.has(word))
}

// The list with the player's own words in it. They stay out of `everyday`, since each neighbor's
// vocabulary is fixed, but stand among the everyday words in `all`, and so fare alike in a tie.
pub fn Dictionary.with_added(self, additions: Additions) -> Dictionary {
  claim every word: Text {
    result.all.has(word) == (@all.has(word) or additions.words.has(word))
  }

  claim result.everyday == @everyday and result.coarse == @coarse

  if additions.words.is_empty() { return self }
  ordinary = @all[..@everyday.size] + @lacking(additions)
  Dictionary { ..self, all: ordinary.sorted() + @all[@everyday.size..] }
}

// A later version of the list may have a word that the player once had to add.
pub fn Dictionary.lacking(self, additions: Additions) -> List<Text> {
  claim result == additions.words.filter(word => not @all.has(word))

  listed = Set.of(@all)
  additions.words.filter(word => not listed.has(word))
}

const nouns: Str = embed "../../words/nouns.txt"
const verbs: Str = embed "../../words/verbs.txt"
const doubling_verbs: Str = embed "../../words/doubling_verbs.txt"
const irregular_verbs: Str = embed "../../words/irregular_verbs.txt"
const irregular_doubling_verbs: Str = embed "../../words/irregular_doubling_verbs.txt"
const adjectives: Str = embed "../../words/adjectives.txt"
const doubling_adjectives: Str = embed "../../words/doubling_adjectives.txt"
const other_words: Str = embed "../../words/other_words.txt"
const uncommon_words: Str = embed "../../words/uncommon_words.txt"
const coarse_words: Str = embed "../../words/coarse_words.txt"

pub const built_in = Dictionary(
  everyday_words(),
  expand(uncommon_words, :unchanging),
  coarse: expand(coarse_words, :unchanging),
)

fn everyday_words() -> List<Text> {
  found = expand(nouns, :noun)
    + expand(verbs, :verb)
    + expand(doubling_verbs, :doubling_verb)
    + expand(irregular_verbs, :irregular_verb)
    + expand(irregular_doubling_verbs, :irregular_doubling_verb)
    + expand(adjectives, :adjective)
    + expand(doubling_adjectives, :doubling_adjective)
    + expand(other_words, :unchanging)

  var distinct = List<Text>()
  for word in found.sorted() {
    if distinct.last() != word { distinct.push(word) }
  }

  distinct
}

fn expand(stems: Str, pattern: Pattern) -> List<Text> {
  all_forms = stems.words().list().flat_map(stem => inflection.forms(stem, pattern))
  all_forms.filter(word => shortest_word <= word.size <= longest_word)
}
