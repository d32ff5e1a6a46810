// The second half of a round, in which the player spells a word.
import widgets/dialog
import ../focus
import ../game
import ../rules/draft { Verdict }
import ../rules/fence { Side }
import ../rules/round { Play }
import ../rules/words { shortest_word }
import ./advice { AddButton, advice }
import ./apples { SmallApple, capital }

pub view Spelling(side: Side) {
  live season = game.season

  fn play_word() {
    if game.verdict is :good(play) { game.spell(play) }
  }

  // On a touch screen, this has the focus in place of the field.
  <h2 id={focus.heading_id} tabindex="-1" on.keydown.enter={play_word()}>"Spell a word"</h2>
  <p class="muted outcome">
    if @season.is_your_fence() {
      "{@season.neighbor.title} took the {side.opposite().name} side, so the {side.name} side is yours."
    } else {
      "You took the {side.name} side, and left {@season.neighbor.title} the {side.opposite().name} side."
    }
  </p>
  <Rack side={side}/>
  <form id={focus.word_form_id} data-step="spelling" on.submit={play_word()}>
    <input
      id={focus.word_field_id}
      aria-label="Your word"
      aria-describedby="verdict"
      autocomplete="off"
      autocapitalize="none"
      spellcheck="false"
      maxlength="40"
      value={game.draft.text}
      on.input={game.type_word(value)}
    />
    <div class="advice">
      <p id="verdict" role="status" class.good={game.verdict is :good(_)}>
        {spelling_advice(game.verdict)}
      </p>
      if game.verdict is :unlisted { <AddButton text={game.draft.text}/> }
    </div>
    <div class="buttons">
      <button class="primary" disabled={game.verdict is not :good(_)}>"Play word"</button>
      <button type="button" disabled={game.draft.text.is_empty()} on.click={game.clear_word()}>
        "Clear"
      </button>
      <button type="button" class="ghost" on.click={await offer_pass()}>"Pass"</button>
    </div>
  </form>
}

view Rack(side: Side) {
  <div class="rack side-card {side.name}" role="group" aria-label="Your apples">
    for apple in game.your_apples.sorted_by(apple => apple.letter) {
      // Stopping the mousedown keeps the focus off the button.
      <button
        type="button"
        class="plain"
        aria-label={capital(apple.letter)}
        aria-pressed={game.held_apples.has(apple)}
        on.mousedown={event.prevent_default()}
        on.click={game.pick(:apple(apple), event)}
      >
        <SmallApple apple={apple}/>
      </button>
    }
    if game.your_apples.is_empty() { <p class="muted">"There are no apples on your side."</p> }
  </div>
}

fn offer_pass() {
  asked_in = game.season
  detail = "You'll score nothing, and your apples will stay on the grass."
  is_sure = await dialog.confirm(
    "Pass this round?",
    detail: detail,
    accept: "Score nothing",
    decline: "Keep looking",
  )

  // Another tab may have played on while the question was open.
  if is_sure and game.season == asked_in { game.spell(Play {}) }
}

fn spelling_advice(verdict: Verdict) -> Text {
  match verdict {
    :blank if game.your_apples.size < shortest_word =>
      "That's too few apples for a word, so you'll have to pass."
    :blank => "Type a word, or pick its apples in order."
    else => advice(verdict, "your side")
  }
}
