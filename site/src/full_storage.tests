// When the browser's storage is full, the game goes on. The game, the jottings and the player's
// words are saved apart, so a reload may then have lost any of them, and kept the others.
import test_tabs { BrowserTab, css, open_tab }
import ./helpers {
  add_words, added_words, drawn_fence, jot_down, jotted, jotted_words, letters, load_text,
  lost_save, open_rows, pass, play_or_pass, play_word, settle_fence, totals,
}
import ./rules/models { slow_best_of, slow_best_word }

with test_tabs

test "the game goes on when the browser can't save it" {
  tab = open_rows(:pip, "orchard", "quizeat")
  tab.set_storage_full(true)
  tab.click("Build the fence")
  play_word(tab, "orchard")
  expect totals(tab) == ["16", "12"]
}

test "a newcomer's first move is made on the lawn that they saw, whatever the storage held" {
  (saved, is_full) = each<(Text?, Bool)>((none, false), (none, true), ("not a game", false))
  tab = open_tab("/")
  tab.store(:local, "orchard", saved)
  tab.set_storage_full(is_full)
  tab.reload()
  seen = letters(tab, ".garden")
  tab.click("Build the fence")
  expect tab.is_visible("Spell a word") and letters(tab, ".garden") == seen
  pass(tab)
  expect tab.is_visible("Next round")
}

test "a fence can be placed and a word typed when the browser can't save them" {
  tab = open_rows(:pip, "orchard", "quizeat")
  tab.set_storage_full(true)
  tab.type("Slide", "35")
  tab.click("Build the fence")
  tab.type("Your word", "car")
  expect drawn_fence(tab) == "rotate(0) translate(0 35)"
  expect tab.texts(css("#verdict")) == ["CAR scores 4."]
}

test "words can be jotted when the browser can't save them" {
  tab = open_rows(:pip, "orchard", "quizeat")
  tab.set_storage_full(true)
  jot_down(tab, "tea orchard")
  tab.click("Build the fence")
  expect jotted(tab) == ["ORCHARD 16 sunny", "TEA 3 shady"]
}

test "a word can be added and played when the browser can't save it" {
  tab = open_rows(:pip, "chadorn", "quizeat")
  tab.set_storage_full(true)
  add_words(tab, "chador carotid")
  tab.click("Build the fence")
  play_word(tab, "chador")
  expect totals(tab) == ["13", "12"]
}

test "the notice outlasts all but a move or its own button, even if nothing can be saved" {
  tab = open_tab("/")
  load_text(tab, "not a game")
  tab.set_storage_full(each(false, true))
  tab.type("Slide", "35")
  tab.click("Bella")
  tab.click("How to play")
  tab.press("escape")
  expect tab.is_visible(lost_save)
  tab.click(each("Build the fence", css(".notice button")))
  expect not tab.is_visible(lost_save)
}

// CHADOR's jotting is saved, but its place on the list isn't.
fn jot_unsaved_word() -> BrowserTab {
  tab = open_rows(:pip, "chadorn", "quizeat")
  tab.set_storage_full(true)
  add_words(tab, "chador")
  tab.set_storage_full(false)
  jot_down(tab, "chador")
  expect jotted(tab) == ["CHADOR 13 sunny"]
  tab
}

test "a word that couldn't be saved is neither listed nor jotted after a reload" {
  tab = jot_unsaved_word()
  tab.click("Build the fence")
  tab.reload()
  expect added_words(tab) == [] and jotted(tab) == []
  pass(tab)
  expect tab.is_visible("Next round") and tab.count(css(".look-back")) == 0
}

test "a jotting from a round that couldn't be saved doesn't turn up on a lawn that can't spell it" {
  tab = open_rows(:pip, "chadorn", "quizeat")
  tab.click("Build the fence")
  last_saved = tab.stored(:local, "orchard")
  play_word(tab, "anchor")
  tab.click("Next round")
  jot_down(tab, "whistle date")
  expect jotted_words(tab) == ["WHISTLE", "DATE"]

  tab.store(:local, "orchard", last_saved, is_heard: false)
  tab.reload()
  pass(tab)
  tab.click("Next round")
  expect jotted_words(tab) == ["DATE"]
}

test "adding such a word again doesn't jot it" {
  tab = jot_unsaved_word()
  tab.reload()
  add_words(tab, "chador")
  expect added_words(tab) == ["CHADOR"] and jotted(tab) == []
  tab.click("Jot it")
  expect jotted(tab) == ["CHADOR 13 sunny"]
}

// `lawns` has the letters of each round so far.
data SavedGame { text: Text?, lawns: List<Text>, is_revealed: Bool }
data SavedJottings { text: Text?, round: Int, words: List<Text> }
data History { games: List<SavedGame> = [], jottings: List<SavedJottings> = [] }

// Plays three rounds, with a pass wherever there's no word, and notes all that's saved on the way.
fn History.play(edit self, words: [Str]) {
  tab = open_rows(:pip, "chadorn", "quizeat")
  add_words(tab, "chador")
  var lawns = List<Text>()
  for round, word in words {
    lawns.push(letters(tab, ".garden").lower_ascii())
    earlier = tab.stored(:local, "sketches")
    jot_down(tab, ["chador quiz date", "whistle anchor tale", slow_best_word(lawns[round])][round])
    expect tab.stored(:local, "sketches") != earlier
    @jottings.push(SavedJottings {
      text: tab.stored(:local, "sketches"),
      round,
      words: jotted_words(tab),
    })

    @games.push(SavedGame { text: tab.stored(:local, "orchard"), lawns, is_revealed: false })
    settle_fence(tab)
    play_or_pass(tab, word)
    if word.is_empty() and round % 2 == 0 {
      @games.push(SavedGame { text: tab.stored(:local, "orchard"), lawns, is_revealed: true })
    }

    tab.click("Next round")
  }

  tab.store(:local, "sketches", none)
  tab.store(:local, "additions", none)
  tab.close()
}

fn spells(lawn: Str, word: Str) -> Bool { slow_best_of([word], lawn) == word }

test "with any mix of what was ever saved, the jottings are just those that are listed and on the lawn" {
  set_time_limit(120s)
  var history = History {}
  history.play(["anchor", "salad", ""])
  history.play(["", "", ""])
  tab = open_rows(:pip, "chadorn", "quizeat")
  (additions, is_added) =
    each<(Text?, Bool)>((`{"words": ["chador"]}`, true), (none, false), ("not words", false))
  for game in history.games {
    for jottings in history.jottings {
      tab.store(:local, "orchard", game.text, is_heard: false)
      tab.store(:local, "sketches", jottings.text, is_heard: false)
      tab.store(:local, "additions", additions, is_heard: false)
      tab.reload()

      // A word has to have been on every lawn since it was saved.
      rightful = jottings.words.filter(
        word => jottings.round < game.lawns.size
          and (is_added or word != "CHADOR")
          and game.lawns[jottings.round..].all(lawn => spells(lawn, word.lower_ascii()))
      )

      if game.is_revealed {
        expect tab.count(css(".look-back")) == Int(not rightful.is_empty())
      } else {
        expect jotted_words(tab) == rightful
      }
    }
  }
}
