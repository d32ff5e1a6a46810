// What the player has seen of one neighbor's vocabulary, and their guesses at the habit behind it.
import json { Json }
import ./dictionary { Dictionary }
import ./neighbors { Habit, Neighbor }
import ./round { Round }
import ./words { score }

// The notebook holds this many of each kind of word, and the oldest make way.
const page_size = 12

pub type Notebook {
  pub readonly neighbor: Neighbor,
  pub readonly known: List<Text> = [],
  pub readonly missed: List<Text> = [],
  pub readonly ruled_out: List<Habit> = [],
  pub readonly is_solved: Bool = false,
  pub readonly may_guess: Bool = false,
}
  // The notebook never leads the player away from the truth.
  claim every word in @missed { not @neighbor.habit.allows(word) }
  claim not @ruled_out.has(@neighbor.habit)

pub Notebook is Json

pub fn Notebook.new(neighbor: Neighbor) -> Notebook { Notebook { neighbor } }

// Writes down what a round revealed, which earns one guess.
pub fn Notebook.note(edit self, dictionary: Dictionary, round: Round) {
  spec found = [round.theirs.neighbors_best, round.yours.neighbors_best]
  claim every word in @known {
    (old @known).has(word) or (found.has(word) and not word.is_empty())
  }

  claim every word in @missed { (old @missed).has(word) or not dictionary.coarse.has(word) }

  // No word makes way while its page has room for all that a round can add.
  claim if (old @known).size <= 10 {
    every word in old @known + found { word.is_empty() or @known.has(word) }
  }

  claim if (old @missed).size <= 8 {
    every word in old @missed { @missed.has(word) }
  }

  claim @may_guess and @neighbor == old @neighbor
  claim @is_solved == old @is_solved and @ruled_out == old @ruled_out

  for share in [round.theirs, round.yours] {
    if not share.neighbors_best.is_empty() { @known = with_word(@known, share.neighbors_best) }

    for word in [share.play.word, share.best] {
      if dictionary.coarse.has(word) { continue }

      // A word can also be missed for being uncommon, which says nothing about the habit.
      was_missed = score(word) > score(share.neighbors_best)
      if was_missed and not @neighbor.habit.allows(word) { @missed = with_word(@missed, word) }
    }
  }

  @may_guess = true
}

fn with_word(page: [Text], word: Str) -> List<Text> {
  claim every written in result { written == word or page.has(written) }
  claim result.has(word) and result.size <= page.size + 1
  claim if page.size < 12 {
    every earlier in page { result.has(earlier) }
  }

  var written = page.filter(other => other != word)
  written.push(word)
  written[max(written.size - page_size, 0)..]
}

pub fn Notebook.guess(edit self, habit: Habit) {
  claim @is_solved == (old @is_solved or (old @may_guess and habit == @neighbor.habit))
  claim not @may_guess

  // A wrong guess is crossed off for good, and nothing else is.
  spec is_wrong = old @may_guess and habit != old @neighbor.habit
  claim @ruled_out == if is_wrong { old @ruled_out + [habit] } else { old @ruled_out }

  claim @neighbor == old @neighbor and @known == old @known and @missed == old @missed

  if not @may_guess { return }
  @may_guess = false
  if habit == @neighbor.habit { @is_solved = true } else { @ruled_out.push(habit) }
}
