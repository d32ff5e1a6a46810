import ../game
import ../rules/round { Round }
import ../rules/season { round_count }

pub view Scoreboard() {
  live season = game.season
  live rounds = @season.rounds()

  <section class="scoreboard sheet" aria-label="Score">
    <p class="total yours">
      <span class="owner">"You"</span><strong>"{@season.your_score()}"</strong>
    </p>
    <div class="progress">
      <p>
        if @season.phase is :over {
          "Season over"
        } else {
          "Round {@season.past.size + 1} of {round_count}"
        }
      </p>
      <div class="pips" aria-hidden="true">
        for i in 0..round_count {
          <span class="pip {winner(@rounds.get(i))}" class.now={i == @season.past.size}></span>
        }
      </div>
    </div>
    <p class="total theirs">
      <span class="owner">{@season.neighbor.title}</span><strong>"{@season.their_score()}"</strong>
    </p>
  </section>
}

fn winner(played: Round?) -> Literal {
  round = played else return "unplayed"
  if round.lead() > 0 { "won" } else if round.lead() < 0 { "lost" } else { "tied" }
}
