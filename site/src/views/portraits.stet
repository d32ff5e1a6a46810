// The neighbors' faces.
import ../rules/neighbors { Neighbor }
import ../rules/talk { Cue }

pub view Portrait(neighbor: Neighbor, cue: Cue = :waiting) {
  <svg class="portrait" viewBox="-50 -50 100 100" aria-hidden="true">
    <Face neighbor={neighbor} cue={cue}/>
  </svg>
}

// This is drawn round (0, 0), with a radius of 50.
pub view Face(neighbor: Neighbor, cue: Cue) {
  <g class="face {neighbor.name}">
    <circle class="backdrop" r="50"/>
    <BackHair neighbor={neighbor}/>
    <path class="clothes" d="M-31 39.2Q-22 28 0 28T31 39.2A50 50 0 0 1-31 39.2Z"/>
    <path class="flesh" d="M-7 20V30Q0 37 7 30V20Z"/>
    <circle class="flesh" cx="-23" cy="3" r="5"/>
    <circle class="flesh" cx="23" cy="3" r="5"/>
    <ellipse class="flesh" cy="1" rx="23" ry="26"/>
    for x in [-1, 1] {
      <circle class="cheek" cx={x * 14} cy="9" r="4.5"/>
      <circle class="eye" cx={x * 9} r="2.5"/>
    }
    <Features neighbor={neighbor}/>
    <path class="line" d="M0 3Q3 8-1 8"/>
    <path class="line mouth" d={mouth(cue)}/>
  </g>
}

table mouth(cue: Cue) -> Str {
  :waiting or :offering => "M-7 15Q0 21 7 15"
  :thinking or :level   => "M-5 17L5 16"
  :pleased              => "M-8 14Q0 27 8 14Z"
  :beaten               => "M-6 19Q0 13 6 19"
}

view BackHair(neighbor: Neighbor) {
  match neighbor {
    :pip => for x in [-29, 29] { <circle class="hair" cx={x} cy="-16" r="12"/> }
    :bella => {
      <circle class="hair" cy="-33" r="14"/>
      <ellipse class="hair" cy="-7" rx="29" ry="25"/>
    }
    :odile => <path class="hair" d="M-30 22V-4A30 28 0 0 1 30-4V22Q0 28-30 22Z"/>
    :quince => for i in 0..9 {
      <circle class="hair" cy="-28" r="11" transform="rotate({i * 25 - 100})"/>
    }
    :captain | :ames => {}
  }
}

view Features(neighbor: Neighbor) {
  match neighbor {
    :pip => {
      <path class="hair" d="M-24-2Q-26-28 0-28T24-2Q16-14 0-17Q-16-14-24-2Z"/>
      for x in [-21, 21] { <circle class="trim" cx={x} cy="-19" r="4"/> }
    }
    :captain => {
      <path class="hair" d="M-24 2Q-18 14 0 9Q18 14 24 2Q27 36 0 39Q-27 36-24 2Z"/>
      <path class="white" d="M-23-15L-30-30Q0-44 30-30L23-15Z"/>
      <path class="clothes" d="M-24-20H24V-13Q0-3-24-13Z"/>
      <circle class="trim" cy="-27" r="4.5"/>
    }
    :bella => {
      <path class="hair" d="M-24-1Q-25-28 0-27T24-1Q10-8 4-20Q-8-8-24-1Z"/>
      <circle class="clothes" cx="20" cy="-23" r="8"/>
      <circle class="trim" cx="20" cy="-23" r="3"/>
      for x in [-24, 24] { <circle class="white" cx={x} cy="12" r="3.5"/> }
    }
    :odile => {
      <path class="hair" d="M-25-7Q-25-27 0-27T25-7Z"/>
      <ellipse class="trim" cx="3" cy="-27" rx="29" ry="11" transform="rotate(-12)"/>
      <path class="line" d="M-4-38L-5-43"/>
    }
    :ames => {
      <path class="hair" d="M-24 0Q-28-16-16-20Q-20-10-20 0ZM24 0Q28-16 16-20Q20-10 20 0Z"/>
      for x in [-10, 10] { <circle class="line" cx={x} r="7.5"/> }
      <path class="trim" d="M0 36L-11 30V42L11 30V42Z"/>
    }
    :quince => {
      <path
        class="line"
        d="M-17-3H-3A7 8 0 0 1-17-3ZM17-3H3A7 8 0 0 0 17-3ZM-15-10L-5-8M15-12L5-10"
      />
      <path class="clothes" d="M0-44L35-31L19-25V-17Q0-24-19-17V-25L-35-31Z"/>
      <path class="trim" d="M27-30H30V-16L32-10H25L27-16Z"/>
    }
  }
}
