// Draws the lawn, with its fence and its apples. presses.stet says what a press on it does.
import ../game
import ../rules/fence { Fence, Side }
import ../rules/lawn { Apple }
import ../rules/layout { gate_radius, picture_size, placement }
import ../rules/talk
import ./apples { AppleShape, capital }
import ./portraits { Face }
import ./presses
import ./scenery { Grass, Hedge }
import ./sides { Weather }

pub view Garden() {
  live pointer = presses.tracker()
  live is_fencing = game.season.phase is :fencing

  <svg
    class="garden"
    class.fencing={@is_fencing}
    class.choosing={game.season.phase is :choosing(_)}
    class.spelling={game.season.phase is :spelling(_, _)}
    viewBox="{-picture_size / 2.0} {-picture_size / 2.0} {picture_size} {picture_size}"
    role="img"
    aria-label="The lawn"
    on.pointerdown={@pointer.press(event)}
    on.pointermove={@pointer.follow(event)}
    on.pointerup={@pointer.release(event)}
    on.pointercancel={@pointer.cancel(event)}
  >
    <Grass/>
    <Light fence={game.fence}/>
    <Hedge/>
    <Pickets fence={game.fence} has_handles={@is_fencing}/>
    for side in Side.all { <Gate fence={game.fence} side={side}/> }
    // The apples come last, since one can roll up to a gate, and its letter has to show.
    for apple in game.season.lawn.apples { <LawnApple apple={apple} fence={game.fence}/> }
  </svg>
}

view Light(fence: Fence) {
  <g clip-path="url(#lawn-edge)">
    <g transform={placement(fence)}>
      <rect class="light sunny" x="-400" y="-600" width="800" height="600"/>
      <rect class="light shady" x="-400" width="800" height="600"/>
    </g>
  </g>
}

view Pickets(fence: Fence, has_handles: Bool) {
  live half = layout.half_length(fence)
  live count = (@half / 21.0).to_int_clamped()

  <g class="fence" transform={placement(fence)}>
    // The pickets point up the screen, whichever way the fence runs.
    <g transform={if 90 < fence.angle < 270 { "rotate(180)" } else { "rotate(0)" }}>
      <path class="fence-shadow" d="M{-@half} 9H{@half}"/>
      <path class="rails" d="M{-@half}-4H{@half}M{-@half} 6H{@half}"/>
      for i in -@count..=@count { <path class="picket" d="M{i * 21 - 6} 13v-22l6-7l6 7v22z"/> }
    </g>
    <path class="grab" d="M{-@half} 0H{@half}"/>
    for end in [-1, 1] {
      <g class="post" transform="translate({F64(end) * @half} 0)">
        if has_handles {
          <circle class="handle" r="25"/>
          <path class="arrows" d="M-6-7L0-14L6-7M0-13V13M-6 7L0 14L6 7"/>
        } else {
          <circle class="stump" r="15"/>
          <circle class="stump" r="7"/>
        }
      </g>
    }
  </g>
}

view LawnApple(apple: Apple, fence: Fence) {
  live spot = layout.resting_spot(apple.at, fence)
  live is_spent = game.season.phase is :revealed(round)
    and game.shown_instead is none
    and round.spent().has(apple)

  // A spent apple is carried off to its owner's gate.
  live carried = if @is_spent { layout.gate(fence, fence.side_of(apple.at)) } else { @spot }

  <g
    class="apple"
    class.pickable={game.your_apples.has(apple)}
    class.held={game.held_apples.has(apple)}
    class.spent={@is_spent}
    data-id="{apple.id}"
    style.translate="{@spot.x.round_to(1)}px {@spot.y.round_to(1)}px"
    on.mousedown={event.prevent_default()}
    role="presentation"
    on.click={presses.click_apple(apple, event)}
  >
    if @is_spent {
      <circle class="dent" r="27"/>
      <text class="dent-letter" y="11">{capital(apple.letter)}</text>
    }
    <g
      class="carry"
      style.translate="{(@carried.x - @spot.x).round_to(1)}px {(@carried.y - @spot.y).round_to(1)}px"
    >
      <g class="fall" style.animation-delay="{apple.id % 14 * 45}ms">
        <ellipse class="apple-shadow" cx="4" cy="24" rx="28" ry="11"/>
        <circle class="halo" r="41"/>
        <AppleShape apple={apple}/>
      </g>
    </g>
  </g>
}

// A gate shows its side's weather until the side has an owner.
view Gate(fence: Fence, side: Side) {
  live spot = layout.gate(fence, side)

  <g
    class="gate {side.name}"
    role="presentation"
    on.click={presses.click_gate(side, event)}
    transform="translate({@spot.x.round_to(1)} {@spot.y.round_to(1)})"
  >
    if game.your_side is none {
      <circle class="gate-rim" r={gate_radius}/>
      <Weather side={side}/>
      if game.eyed_side == side {
        <g transform="translate(34 -16) scale(0.52)">
          <circle class="gate-rim" r="56"/>
          <Face neighbor={game.season.neighbor} cue={:pleased}/>
        </g>
      }
    } else if game.your_side == side {
      <g class="owner">
        <circle class="gate-rim you" r="36"/>
        <text y="9">"You"</text>
      </g>
    } else {
      <g class="owner">
        <circle class="gate-rim" r="44"/>
        <g transform="scale(0.8)">
          <Face neighbor={game.season.neighbor} cue={talk.cue_for(game.season)}/>
        </g>
      </g>
    }
  </g>
}
