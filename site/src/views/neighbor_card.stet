import ../game
import ../rules/talk
import ./portraits { Portrait }

pub view NeighborCard() {
  live neighbor = game.season.neighbor
  live cue = talk.cue_for(game.season)

  <section class="sheet">
    <div class="who">
      <Portrait neighbor={@neighbor} cue={@cue}/>
      <hgroup>
        <h2>{@neighbor.title}</h2>
        <p>{talk.introduction(@neighbor)}</p>
      </hgroup>
    </div>
    <p class="remark" key={@cue.name}>"“{talk.remark(@neighbor, @cue)}”"</p>
  </section>
}
