// The field for jotting words down, and the words that have been jotted.
import icons { Icon }
import ../focus
import ../game
import ../saves
import ../rules/dictionary { built_in }
import ../rules/jottings { Jottings, Objection, Place, max_jottings, place_of }
import ../rules/lawn { letters_of }
import ../rules/words { can_spell, score }
import ./advice { AddButton, advice }
import ./portraits { Portrait }

pub view Jotter() {
  var text = ""

  // A reason stands only until the word, the jottings or the list change.
  live grounds = (@text, game.jottings, saves.added_words)
  var refusal: (Objection, (Text, Jottings, List<Text>))? = none
  live objection: Objection? = match @refusal {
    some((objection, grounds)) if grounds == @grounds => objection
    else => none
  }

  fn submit() {
    is_jotted = game.jot(@text) catch objection {
      @refusal = (objection, @grounds)
      return
    }

    if is_jotted { @text = "" } else if game.may_jot { Window.focus(focus.jot_field_id) }
  }

  <form class="jotter" on.submit={submit()}>
    <input
      id={focus.jot_field_id}
      aria-label="A word to jot down"
      aria-describedby="refusal"
      placeholder="Jot down a word"
      autocomplete="off"
      autocapitalize="none"
      spellcheck="false"
      maxlength="40"
      value={edit @text}
    />
    // Stopping the mousedown leaves the focus in the field, ready for the next word.
    <button on.mousedown={event.prevent_default()}>"Jot it"</button>
    <div class="objection">
      <p id="refusal" role="status">
        if @objection is some(objection) { {reason(objection)} }
      </p>
      if @objection is some(:unfit(:unlisted)) { <AddButton class="addition" text={@text}/> }
    </div>
  </form>
}

fn reason(objection: Objection) -> Text {
  match objection {
    :unfit(verdict) => advice(verdict, "the lawn")
    :repeated => "You've already jotted that word."
    :full => "There's room for only {max_jottings}. Remove one first."
  }
}

pub view Jotted() {
  if not game.jottings.words.is_empty() {
    <ul class="jottings" aria-label="Your jottings">
      for word in game.jottings.by_score() { <Jotting word={word}/> }
    </ul>
  }
}

view Jotting(word: Str) {
  live place = place_of(word, game.season.lawn, game.fence)

  <li class="on-{@place.name}">
    if game.may_jot {
      <div class="slip"><Facts word={word} place={@place}/></div>
      <button
        type="button"
        class="plain remove"
        aria-label="Remove {word.upper_ascii()}"
        on.click={game.remove_jotting(word)}
      >
        <Icon name={icons.x}/>
      </button>
    } else {
      // This hears the button's clicks, and also those that fall through it when it's disabled.
      <div
        role="presentation"
        on.mousedown={event.prevent_default()}
        on.click={game.pick(if event.target_is_self { :nothing } else { :jotting(word) }, event)}
      >
        <button
          type="button"
          class="plain slip"
          disabled={not can_spell(word, letters_of(game.your_apples))}
        >
          <Facts word={word} place={@place}/>
        </button>
      </div>
    }
  </li>
}

view Facts(word: Str, place: Place) {
  // This has its own value so that dragging the fence doesn't search the list again.
  live is_known = game.rivalry.knows(built_in, word)

  <span class="facts">
    <b>{word.upper_ascii()}</b> " " <span class="points">"{score(word)}"</span> " {place.name}"
  </span>
  if @is_known is some(is_known) {
    <span class="knowledge" class.is-known={is_known}>
      <Portrait neighbor={game.season.neighbor}/>
      <span class="sr-only">"{game.season.neighbor.title} "</span>
      if is_known { "knows it" } else { "doesn’t know it" }
    </span>
  }
}
