import icons { Icon }
import widgets/dialog
import ../game
import ../saves
import ../rules/fence { Point }
import ../rules/jottings { max_jottings }
import ../rules/lawn { Apple }
import ../rules/season { round_count }
import ../rules/words { bonus_per_letter, longest_word, shortest_word, variety_of }
import ./apples { SmallApple }

pub view Help() {
  var is_open = false

  <button type="button" class="help" aria-label="How to play" on.click={@is_open = true}>
    <Icon name={icons.circle_help}/>
    <span class="wide-only">"How to play"</span>
  </button>
  if @is_open {
    <dialog.Dialog aria-label="How to play" on.close={@is_open = false}>
      <div class="rules">
        <h2 tabindex="-1" autofocus>"One divides, and the other chooses"</h2>
        <ol>
          <li>
            <strong>"Divide. "</strong>
            "Run a straight fence across the lawn. Drag a post to swing it, drag the rail to slide it, or draw a new line."
          </li>
          <li>
            <strong>"Choose. "</strong>
            "Your neighbor takes the side that has the best word they know, and you get the other."
          </li>
          <li>
            <strong>"Spell. "</strong>
            "You each make one word of {shortest_word} to {longest_word} letters from your own apples. The list has {saves.dictionary.all.size.with_commas()} words, in American spelling."
          </li>
          <li>
            <strong>"Swap. "</strong>
            "Unused apples stay, more fall, and the roles reverse. The higher total after {round_count} rounds wins the season."
          </li>
        </ol>
        <Legend/>
        <h3>"Know your neighbor"</h3>
        <p>
          "Each neighbor sticks to everyday words, and only to one kind of those. Read your notebook, and listen to how they talk. Then leave them a side that they’ll like, and keep a better word that they can’t see."
        </p>
        <h3>"Jot down words"</h3>
        <p>
          "While you fence or pick a side, jot down up to {max_jottings} listed words that the lawn can spell. Each shows its score, and where it can be spelled: sunny, shady, both, or cut by the fence. Once you’ve guessed your neighbor’s habit, it also says whether they know it. When you spell, press one of your side’s to fill it in. Those that the next lawn can spell stay."
        </p>
        <h3>"Look back"</h3>
        <p>
          "After a round that you fenced, your words are your jottings and the word that you played. A fence’s lead is your best word on the side that you’d be left, less your neighbor’s best on the other. If another fence leaves you a word and has a greater lead than yours, “Show a better fence” draws the best one. Looking changes nothing."
        </p>
        <AddedWords/>
        <button type="button" class="primary" on.click={@is_open = false}>
          "Back to the lawn"
        </button>
      </div>
    </dialog.Dialog>
  }
}

view AddedWords() {
  fn remove(word: Str) {
    game.remove_word(word)
    Window.focus("added-words")
  }

  <h3 id="added-words" tabindex="-1">"Add a missing word"</h3>
  <p>
    "If a real word is refused as unlisted, press “Add to the list”, on your honor. That adds just that spelling, for you to play or jot against any neighbor, in any season. Your neighbors don’t learn it. If you remove it here, any jotting of it goes too, and rounds that have been played stay as they are."
  </p>
  if saves.added_words.is_empty() {
    <p class="muted">"You haven’t added any words."</p>
  } else {
    <ul class="added" aria-label="Words that you’ve added">
      for word in saves.added_words {
        <li>
          <b>{word.upper_ascii()}</b>
          <button
            type="button"
            class="ghost icon"
            aria-label="Remove {word.upper_ascii()} from the list"
            on.click={remove(word)}
          >
            <Icon name={icons.x}/>
          </button>
        </li>
      }
    </ul>
  }
}

pub view Legend() {
  <ul class="legend" aria-label="Scoring">
    for letter in "ebkz".bytes {
      <li>
        <SmallApple apple={Apple { id: 18, letter, at: Point { x: 0, y: 0 } }}/>
        {variety_of(letter).points.with_noun("point", "points")}
      </li>
    }
    <li>"+{bonus_per_letter} for each letter after the fourth"</li>
  </ul>
}
