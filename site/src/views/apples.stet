// An apple, as it's drawn on the lawn and beside it.
import ../rules/lawn { Apple }
import ../rules/words { variety_of }

const outline =
  "M0-21C9-31 31-28 31-3C31 17 17 31 7 30Q0 28-7 30C-17 31-31 17-31-3C-31-28-9-31 0-21Z"

pub fn capital(letter: u8) -> Text { "{Char(letter)}".upper_ascii() }

// This is drawn round (0, 0), with a radius of about 31.
pub view AppleShape(apple: Apple) {
  live variety = variety_of(apple.letter)

  <g class="fruit {@variety.name}">
    <g transform="rotate({apple.id * 37 % 36 - 18})">
      <path class="stalk" d="M0-19Q-1-29 4-35"/>
      <path class="leaf" d="M2-28Q9-40 21-35Q15-24 2-28Z"/>
      <path class="skin" d={outline}/>
      <path class="shine" d="M-23-6Q-23-17-14-19"/>
    </g>
    <text class="letter" x="-2" y="14">{capital(apple.letter)}</text>
    <text class="points" x="18" y="18">"{@variety.points}"</text>
  </g>
}

pub view SmallApple(apple: Apple) {
  <svg class="small-apple" viewBox="-34 -38 68 72" aria-hidden="true">
    <AppleShape apple={apple}/>
  </svg>
}

// The apples in alphabetical order, which makes one side easy to compare with the other.
pub view Pile(apples: List<Apple>) {
  live sorted = apples.sorted_by(apple => apple.letter)
  live letters = @sorted.map(apple => capital(apple.letter)).join(" ")

  <Row apples={@sorted} label={@letters} empty="No apples"/>
}

pub view Row(apples: List<Apple>, label: Str, empty: Str) {
  <span class="pile" role="img" aria-label={if apples.is_empty() { empty } else { label }}>
    for apple in apples { <SmallApple apple={apple}/> }
    if apples.is_empty() { {empty} }
  </span>
}
