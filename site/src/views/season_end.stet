import ../focus
import ../game
import ../rules/neighbors { Neighbor }
import ../rules/words { score }

pub view SeasonEnd() {
  live season = game.season
  live name = @season.neighbor.title
  live possible = @season.past.sum(round => score(round.yours.best))
  live finest = @season.past.map(round => round.yours.play.word).max_by(word => score(word)) else ""
  live next = Neighbor.all.get(Int(@season.neighbor) + 1)

  <div class="result">
    if @season.lead() > 0 { <Rosette/> }
    <h2 id={focus.heading_id} tabindex="-1">
      if @season.lead() > 0 {
        "You win the season by {@season.lead()}"
      } else if @season.lead() < 0 {
        "{@name} wins the season by {-@season.lead()}"
      } else {
        "The season is a tie"
      }
    </h2>
    <p class="summary">
      "You found {@season.your_score()} of the {@possible} points that lay on your sides."
      if not @finest.is_empty() { " Your finest word was {@finest.upper_ascii()}." }
    </p>
    <p class="record muted">
      "You’ve won {game.rivalry.wins()} of {game.rivalry.leads().size.with_noun("season", "seasons")} against {@name}."
    </p>
  </div>
  if @next is some(neighbor) and @season.lead() > 0 {
    <button type="button" class="primary move" on.click={game.call_on(neighbor)}>
      "Call on {neighbor.title}"
    </button>
  }
  <button
    type="button"
    class="move"
    class.primary={@next is none or @season.lead() <= 0}
    on.click={game.rematch()}
  >
    "Play another season"
  </button>
}

pub view Rosette() {
  <svg class="rosette" viewBox="-40 -40 80 104" aria-hidden="true">
    <path class="ribbon" d="M-20 10L-30 56L-16 50L-7 62L2 14ZM20 10L30 56L16 50L7 62L-2 14Z"/>
    for i in 0..12 {
      <circle class="ruffle" cy="-27" r="11" transform="rotate({i * 30})"/>
    }
    <circle class="boss" r="24"/>
    <path class="ribbon" d="M0-16L5-6L16-5L8 3L10 14L0 9L-10 14L-8 3L-16-5L-5-6Z"/>
  </svg>
}
