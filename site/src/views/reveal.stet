// The end of a round: the words that were played, and the best that could have been.
import ../game
import ../rules/fence { Side }
import ../rules/round { Round, Share }
import ../rules/season { round_count }
import ../rules/words { score }
import ./apples { Row }
import ./sides { SideLabel }

pub view Reveal(round: Round) {
  live name = game.season.neighbor.title
  live lead = round.lead()

  <h2 id="step" tabindex="-1">
    if @lead > 0 {
      "You win the round by {@lead}"
    } else if @lead < 0 {
      "{@name} wins the round by {-@lead}"
    } else {
      "The round is a tie"
    }
  </h2>
  <Harvest class="yours" owner="You" side={round.your_side} share={round.yours}>
    <Aside label="Best that {@name} knows" word={round.yours.neighbors_best}/>
  </Harvest>
  <Harvest
    class="theirs"
    owner={@name}
    side={round.your_side.opposite()}
    share={round.theirs}
  ></Harvest>
  <button type="button" class="primary move" on.click={game.next_round()}>
    if game.season.rounds().size == round_count { "End the season" } else { "Next round" }
  </button>
}

view Harvest(owner: Str, side: Side, share: Share, children: view(), ...div) {
  live is_best = not share.best.is_empty() and share.play.score() == score(share.best)

  <div class="side-card {side.name}" ...>
    <div class="line">
      <SideLabel side={side}/>
      <strong class="owner">{owner}</strong>
    </div>
    <div class="line played">
      <Row apples={share.play.apples} label={share.play.word.upper_ascii()} empty="Passed"/>
      <strong class="points">"+{share.play.score()}"</strong>
    </div>
    <dl>
      if @is_best {
        <Aside label="★ Best word there" word={share.play.word}/>
      } else {
        <Aside label="Best word there" word={share.best}/>
      }
      children()
    </dl>
  </div>
}

view Aside(label: Str, word: Str) {
  <div class="line">
    <dt>{label}</dt>
    <dd>
      if word.is_empty() { "none" } else { <b>{word.upper_ascii()}</b> " {score(word)}" }
    </dd>
  </div>
}
