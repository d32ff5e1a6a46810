// The first half of a round, in which one neighbor divides and the other chooses.
import ../focus
import ../game
import ../rules/fence { Fence, Side, max_offset }
import ../rules/words { shortest_word }
import ./apples { Pile }
import ./jotter { Jotter }
import ./sides { SideLabel }

pub view Fencing() {
  live fence = game.planned_fence
  live is_lopsided =
    Side.all.any(side => game.season.lawn.apples_on(@fence, side).size < shortest_word)

  <h2 id={focus.heading_id} data-step="fencing" tabindex="-1">"Place your fence"</h2>
  <p class="muted directions">
    "Drag a post, or draw a line across the lawn. {game.season.neighbor.title} picks a side first, and you spell with the other."
  </p>
  for side in Side.all {
    <div class="planned side-card {side.name}">
      <span class="offer">
        <SideLabel side={side}/>
        if game.eyed_side == side {
          <span class="eyed">"{game.season.neighbor.title}’s pick"</span>
        }
      </span>
      <Pile apples={game.season.lawn.apples_on(@fence, side)}/>
    </div>
  }
  <div class="sliders" key={game.drag_key}>
    <label>
      "Turn"
      <input
        type="range"
        min="-180"
        max="179"
        value={(@fence.angle + 180) % 360 - 180}
        on.input={game.plan_fence(Fence { ..@fence, angle: value.floor_mod(360) })}
      />
    </label>
    <label>
      "Slide"
      <input
        type="range"
        min={-max_offset}
        max={max_offset}
        value={@fence.offset}
        on.input={game.plan_fence(Fence { ..@fence, offset: value })}
      />
    </label>
  </div>
  if @is_lopsided {
    <p class="warning" role="status">
      "One side has too few apples for a word, and it may be yours."
    </p>
  }
  <button id={focus.build_button_id} type="button" class="primary move" on.click={game.divide()}>
    "Build the fence"
  </button>
  <Jotter key={game.season.turn()}/>
}

pub view Choosing(fence: Fence) {
  <h2 id={focus.heading_id} tabindex="-1">"Pick a side"</h2>
  <p class="muted">
    "{game.season.neighbor.title} built this fence, so you choose first. To take a side, press its “Take it” card, or its sun or cloud at the hedge."
  </p>
  for side in Side.all {
    <button type="button" class="plain side-card {side.name}" on.click={game.choose(side)}>
      <span class="offer"><SideLabel side={side}/><span class="take">"Take it"</span></span>
      <Pile apples={game.season.lawn.apples_on(fence, side)}/>
    </button>
  }
  <Jotter key={game.season.turn()}/>
}
