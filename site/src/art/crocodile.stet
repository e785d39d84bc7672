// The crocodile and its hats.
import ../rules/troupe { Hat }
import ./puppets { ink }

// It faces right, with the hinge of its jaws at the origin. They're shut at 0, and wide open at 1.
pub view Crocodile(hat: Hat?, jaws: F64) {
  <path
    d="M-48 10l-26 22l22 12l-26 24l22 12l-26 24l24 12l-26 24l26 14l-24 24l40 20Z"
    fill="#246b3a"
  />
  <path d="M-46-6Q-66 120-60 290H44Q26 120 26 10Z" fill="#4aa54e"/>
  <path d="M-6 30Q-16 140-4 290H44Q26 120 26 30Z" fill="#d6e88f"/>
  <path d="M-9 70H27M-10 102H28M-10 134H31M-10 166H33" stroke-width="2"/>
  <g transform="rotate({20.0 * jaws})">
    <path
      d="M36 6l8-15l8 15l8-15l8 15l8-15l8 15l8-15l8 15l8-15l8 15Z"
      fill="white"
      stroke-width="2"
    />
    <path d="M-30 4H128Q132 28 104 30L0 40Q-30 38-30 4Z" fill="#7cc45f"/>
  </g>
  <g transform="rotate({-32.0 * jaws})">
    <path
      d="M28 0l8 17l8-17l8 17l8-17l8 17l8-17l8 17l8-17l8 17l8-17l8 17l8-17Z"
      fill="white"
      stroke-width="2"
    />
    <path d="M-48 8Q-58-52-8-54Q26-54 40-32L102-28Q112-44 126-34Q140-22 134 2Z" fill="#4aa54e"/>
    <circle cx="118" cy="-24" r="2.5" fill={ink}/>
    <circle cx="12" cy="-30" r="14" fill="#ffe873"/>
    <path d="M16-36V-23M-4-46L28-37" stroke-width="5"/>
    if hat is some(worn) {
      <g class="hat" data-hat={worn.name} transform="translate(-14 -48) rotate(-8)">
        <HatShape hat={worn}/>
      </g>
    }
  </g>
}

// A hat sits on the origin.
pub view HatShape(hat: Hat) {
  match hat {
    :crown => {
      <path d="M-34 0L-42-52L-19-30L0-62L19-30L42-52L34 0Z" fill="#f7c531"/>
      for x in [-20, 0, 20] {
        <circle cx={x} cy="-13" r="5" fill="#d8322f" stroke-width="2"/>
      }
    }
    :chef => {
      <path
        d="M-27-20V-32C-58-36-46-74-20-64C-12-84 14-84 20-64C46-74 58-36 27-32V-20Z"
        fill="white"
      />
      <rect x="-29" y="-20" width="58" height="20" rx="3" fill="white"/>
    }
    :pirate => {
      <path d="M-56 0Q-58-24-36-28Q-26-62 0-62T36-28Q58-24 56 0Z" fill="#2f2838"/>
      <path d="M-15-22L15-9M15-22L-15-9" stroke="white" stroke-width="4"/>
      <circle cy="-37" r="12" fill="white" stroke="none"/>
      <path d="M-4-38v1M4-38v1" stroke-width="5"/>
    }
    :fez => {
      <path d="M-31 0L-22-54H22L31 0Z" fill="#c4213a"/>
      <path d="M0-55Q-34-62-37-30" fill="none"/>
      <path d="M-37-34L-46-10H-30Z" fill="#f7c531"/>
    }
  }
}
