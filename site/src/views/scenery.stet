// The parts of the picture that never change.
import ../rules/fence { lawn_radius }

pub view Grass() {
  <defs>
    <clipPath id="lawn-edge"><circle r={lawn_radius}/></clipPath>
  </defs>
  <circle class="turf" r={lawn_radius + 4}/>
  <g clip-path="url(#lawn-edge)">
    for stripe in 0..6 {
      <rect
        class="stripe"
        x={stripe * 120 - 330}
        y="-340"
        width="60"
        height="680"
        transform="rotate(32)"
      />
    }
    // Turning by the golden angle each time scatters these evenly, with no pattern to see.
    for i in 1..70 {
      reach = 38.0 * F64(i).sqrt()
      <g transform="rotate({i * 1375 / 10}) translate({reach} 0) rotate({-i * 1375 / 10})">
        if i % 4 == 0 {
          <circle class="petals" r="3.5"/>
          <circle class="pollen" r="2"/>
        } else {
          <path class="tuft" d="M-5-5L-3 2M0-8V2M5-5L3 2"/>
        }
      </g>
    }
  </g>
}

pub view Hedge() {
  <circle class="hedge-bed" r={lawn_radius + 12}/>
  for i in 0..60 {
    <circle class="hedge" cx={lawn_radius + 17} r={20 + i * 7 % 5} transform="rotate({i * 6})"/>
  }
  for i in 0..60 {
    <g transform="rotate({i * 6 + 3})">
      <circle class="hedge-top" cx={lawn_radius + 14 + i * 5 % 7} r={10 + i * 3 % 5}/>
      if i % 5 == 2 {
        <circle class="berry" cx={lawn_radius + 12 + i % 3 * 7} cy="9" r="3.5"/>
      }
    </g>
  }
}
