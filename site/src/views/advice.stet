// What the player is told about a word that they're spelling or jotting, and the button that adds
// one to the list.
import ../game
import ../rules/draft { Verdict }
import ../rules/round { Play }
import ../rules/words { length_bonus, longest_word, shortest_word }
import ./apples { capital }

// `pile` names the apples that the word was tried on.
pub fn advice(verdict: Verdict, pile: Str) -> Text {
  match verdict {
    :blank => "Type a word first."
    :not_letters => "Use only the letters A to Z."
    :lacking(letter, 0) => "There's no {capital(letter)} on {pile}."
    :lacking(letter, copies) => "There's only {copies} of the letter {capital(letter)} on {pile}."
    :too_short => "A word needs at least {shortest_word} letters."
    :too_long => "A word can have {longest_word} letters at most."
    :unlisted => "That isn't in the word list."
    :good(play) => worth(play)
  }
}

fn worth(play: Play) -> Text {
  bonus = length_bonus(play.word.size)
  total = "{play.word.upper_ascii()} scores {play.score()}"
  if bonus == 0 { "{total}." } else { "{total}, including {bonus} for its length." }
}

// This isn't a submit button, so Enter in the field never adds a word.
pub view AddButton(text: Str, ...button) {
  <button type="button" class="small add" on.click={game.add_word(text)} ...>
    "Add to the list"
  </button>
}
