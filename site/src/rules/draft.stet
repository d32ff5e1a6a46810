// The word that the player is putting together, by typing or by picking apples.
import json { Json }
import ./additions { Additions }
import ./dictionary { Dictionary }
import ./lawn { Apple, are_distinct, letters_of }
import ./round { Play, gather }
import ./words { can_spell, copies_of, is_well_formed, longest_word, shortest_word, typed_word }

// Where a letter is on two apples, `picked` says which of them to spend.
pub data Draft is Json { text: Text = "", picked: List<Apple> = [] }

pub type Verdict =
  | blank
  | not_letters
  | lacking(letter: u8, copies: Int)
  | too_short
  | too_long
  | unlisted
  | good(Play)

// The apples that the draft uses, leaving out any letter that the pile can't supply.
pub fn Draft.apples(self, pile: [Apple]) -> List<Apple> {
  preferred = @preferred(pile)
  var apples = List<Apple>()
  for letter in typed_word(@text).bytes {
    found = preferred.first_where(apple => apple.letter == letter and not apples.has(apple))
    if found is some(apple) { apples.push(apple) }
  }

  apples
}

// The pile, with the apples that were picked at its front.
fn Draft.preferred(self, pile: [Apple]) -> List<Apple> {
  claim is_permutation(result, pile)

  pile.sorted_by(apple => @picked.find(apple) else @picked.size)
}

// Adds an apple to the end of the word, or puts it back if it's in the word already.
pub fn Draft.toggle(edit self, apple: Apple, pile: [Apple]) {
  if not pile.has(apple) { return }
  held = @apples(pile)
  @picked = if held.has(apple) { held.filter(other => other != apple) } else { held + [apple] }
  @text = letters_of(@picked).utf8_lossy()
}

pub fn Draft.verdict(self, dictionary: Dictionary, pile: [Apple]) -> Verdict {
  require are_distinct(pile)
  spec typed = @text.trim().lower_ascii()

  // The page never offers to play a word that the rules would refuse, or another than was typed.
  claim if result is :good(play) { dictionary.all.has(play.word) and play.comes_from(pile) }
  claim if result is :good(play) { play.word == typed }

  // Nor does it hold back a listed word that the apples can spell.
  claim if dictionary.all.has(typed) and can_spell(typed, letters_of(pile)) { result is :good(_) }

  // A word is called unlisted, and so can be added, only if nothing else is wrong with it.
  claim (result is :unlisted)
    == (is_well_formed(typed)
      and can_spell(typed, letters_of(pile))
      and not dictionary.all.has(typed))

  claim never panics

  word = typed_word(@text)
  if word.is_empty() { return :blank }
  if not word.bytes.all(letter => letter is 'a'..='z') { return :not_letters }
  play = gather(word, @preferred(pile)) else return shortage(word, letters_of(pile))
  if word.size < shortest_word { return :too_short }
  if word.size > longest_word { return :too_long }
  if dictionary.all.has(word) { :good(play) } else { :unlisted }
}

// This takes the page's path as a refused word is added, and then removed again.
pub fn accepts_an_added_word_until_it_is_removed(
  built_in: Dictionary,
  take additions: Additions,
  draft: Draft,
  pile: [Apple],
) -> Bool {
  require are_distinct(pile)
  claim result
  claim never panics

  if draft.verdict(built_in.with_added(additions), pile) is not :unlisted { return true }
  additions.add(draft.text)
  :good(play) = draft.verdict(built_in.with_added(additions), pile) else return false
  additions.remove(play.word)
  draft.verdict(built_in.with_added(additions), pile) is :unlisted
}

fn shortage(word: Str, letters: [u8]) -> Verdict {
  scarce =
    word.bytes.first_where(letter => copies_of(letter, word.bytes) > copies_of(letter, letters))
  letter = scarce else panic("a word that can't be gathered lacks a letter")
  :lacking(letter, copies_of(letter, letters))
}
