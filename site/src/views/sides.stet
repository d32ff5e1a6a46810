// How the two sides are named and marked, both on the lawn and beside it.
import ../rules/fence { Side }

pub table side_name(side: Side) -> Str {
  :sunny => "Sunny side"
  :shady => "Shady side"
}

// This is drawn round (0, 0), with a radius of 30.
pub view Weather(side: Side) {
  <circle class="sky {side.name}" r="30"/>
  match side {
    :sunny => {
      <circle class="sun" r="10"/>
      for ray in 0..8 {
        <path class="ray" d="M0-15V-20" transform="rotate({ray * 45})"/>
      }
    }
    :shady => <path class="cloud" d="M-11 11A9 9 0 0 1-11-7A12 12 0 0 1 11-4A7.5 7.5 0 0 1 12 11Z"/>
  }
}

pub view SideLabel(side: Side) {
  <span class="side-label">
    <svg viewBox="-30 -30 60 60" aria-hidden="true"><Weather side={side}/></svg>
    {side_name(side)}
  </span>
}
