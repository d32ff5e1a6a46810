// The end of a round: the words that were played, and the best that could have been.
import ../focus
import ../game
import ../rules/fence { Side }
import ../rules/look_back { Outcome }
import ../rules/round { Round, Share }
import ../rules/season { round_count }
import ../rules/words { score }
import ./apples { Pile, Row }
import ./sides { SideLabel }

pub view Reveal(round: Round) {
  if game.shown_instead is some(better) {
    <BetterFence better={better}/>
  } else {
    <Result round={round}/>
  }
  if game.look_back is some(look_back) {
    <p class="look-back" role="status">
      if game.shown_instead is some(better) {
        "This fence has a lead of " <b>"{better.lead()}"</b> ", and yours "
        <b>"{look_back.own_lead}"</b> "."
      } else if look_back.better is none {
        "No fence does better with your words. Yours has a lead of "
        <b>"{look_back.own_lead}"</b> "."
      } else {
        "With your words, your fence has a lead of " <b>"{look_back.own_lead}"</b> "."
      }
    </p>
  }
  <div id={focus.reveal_buttons_id}>
    if game.look_back?.better is not none {
      <button type="button" on.click={game.switch_fences()}>
        if game.shown_instead is none { "Show a better fence" } else { "Show my fence" }
      </button>
    }
    <button type="button" class="primary move" on.click={game.next_round()}>
      if game.season.rounds().size == round_count { "End the season" } else { "Next round" }
    </button>
  </div>
}

view Result(round: Round) {
  live name = game.season.neighbor.title
  live lead = round.lead()

  <h2 id={focus.heading_id} tabindex="-1">
    if @lead > 0 {
      "You win the round by {@lead}"
    } else if @lead < 0 {
      "{@name} wins the round by {-@lead}"
    } else {
      "The round is a tie"
    }
  </h2>
  <Harvest class="yours" owner="You" side={round.your_side} share={round.yours}>
    <Aside label="Best that {@name} knows" word={round.yours.neighbors_best}/>
  </Harvest>
  <Harvest
    class="theirs"
    owner={@name}
    side={round.your_side.opposite()}
    share={round.theirs}
  ></Harvest>
}

view Harvest(owner: Str, side: Side, share: Share, children: view(), ...div) {
  live is_best = not share.best.is_empty() and share.play.score() == score(share.best)

  <SideCard owner={owner} side={side} ...>
    <div class="line played">
      <Row apples={share.play.apples} label={share.play.word.upper_ascii()} empty="Passed"/>
      <strong class="points">"+{share.play.score()}"</strong>
    </div>
    <dl>
      if @is_best {
        <Aside label="★ Best word there" word={share.play.word}/>
      } else {
        <Aside label="Best word there" word={share.best}/>
      }
      children()
    </dl>
  </SideCard>
}

view BetterFence(better: Outcome) {
  live name = game.season.neighbor.title
  live their_side = better.your_side.opposite()

  <h2 id={focus.heading_id} data-step="better-fence" tabindex="-1">"A better fence"</h2>
  <SideCard class="yours" owner="You" side={better.your_side}>
    <Pile apples={game.season.lawn.apples_on(better.fence, better.your_side)}/>
    <dl><Aside label="You could play" word={better.your_word}/></dl>
  </SideCard>
  <SideCard class="theirs" owner={@name} side={@their_side}>
    <Pile apples={game.season.lawn.apples_on(better.fence, @their_side)}/>
    <dl><Aside label="{@name} would play" word={better.their_word}/></dl>
  </SideCard>
}

view SideCard(owner: Str, side: Side, children: view(), ...div) {
  <div class="side-card {side.name}" ...>
    <div class="line">
      <SideLabel side={side}/>
      <strong class="owner">{owner}</strong>
    </div>
    children()
  </div>
}

view Aside(label: Str, word: Str) {
  <div class="line">
    <dt>{label}</dt>
    <dd>
      if word.is_empty() { "none" } else { <b>{word.upper_ascii()}</b> " {score(word)}" }
    </dd>
  </div>
}
