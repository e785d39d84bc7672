// The two people whom the player meets after the show.
import ./puppets { ink }

// Her mouth moves for a while each time that `speech` changes.
pub view Bystander(speech: Int) {
  <svg
    class="inked"
    viewBox="-150 -170 300 360"
    role="img"
    aria-label="A lady in a flowery hat, with an ice cream"
  >
    <path d="M-122 200Q-120 84-40 70H40Q120 84 122 200Z" fill="#d9699b"/>
    <path d="M-40 70L0 170L40 70Z" fill="#fffaf0"/>
    for x in [-42, 42, -29, 29, -15, 15, 0] {
      <circle cx={x} cy={108 - x * x / 70} r="8" fill="#fde9d2"/>
    }
    for side in [-1, 1] {
      for y in [26, -2, -32] { <circle cx={side * 70} cy={y} r="21" fill="#c9bde0"/> }
    }
    <ellipse rx="70" ry="76" fill="#ffd9b8"/>
    for side in [-1, 1] {
      <g transform="scale({side} 1)">
        <circle cx="44" cy="26" r="15" fill="#f9a99a" stroke="none"/>
        <path
          d="M6-16Q30-32 62-32Q60 8 30 8Q8 8 6-16Z"
          fill="white"
          stroke="#17707c"
          stroke-width="5"
        />
      </g>
      <circle class="blinking" cx={side * 29 + 4} cy="-10" r="5" fill={ink}/>
    }
    <path d="M-6-15H6M3 0Q18 20 0 22" fill="none"/>
    <path
      key={speech}
      class="talking"
      d="M-20 38Q2 44 24 36Q20 62 2 62T-20 38Z"
      fill="#7c1730"
      stroke="#d8325a"
      stroke-width="5"
    />
    <g transform="rotate(-7)">
      <path d="M-62-70Q-60-138 0-138T62-70Z" fill="#e8c56c"/>
      <path d="M-122-52Q-70-92 0-88T122-52Q0-66-122-52Z" fill="#e8c56c"/>
      <Flower x={-44} y={-92} color="#f563a3"/>
      <Flower x={44} y={-92} color="#9a5fd0"/>
      <Flower x={0} y={-100} color="#fffaf0"/>
    </g>
    <g transform="translate(104 150) rotate(10)">
      <path d="M-20-50L0 22L20-50Z" fill="#dea566"/>
      <path d="M-23-48A24 26 0 1 1 23-48Q14-38 6-46Q-2-26-10-46Q-18-42-23-48Z" fill="#c5ecd0"/>
      <circle cx="-2" cy="4" r="18" fill="#ffd9b8"/>
    </g>
  </svg>
}

view Flower(x: Int, y: Int, color: Literal) {
  <g transform="translate({x} {y})">
    for petal in 0..5 {
      <circle cy="-14" r="10" fill={color} transform="rotate({72 * petal})"/>
    }
    <circle r="8" fill="#f7c531"/>
  </g>
}

pub view Constable(speech: Int) {
  <svg
    class="inked"
    viewBox="-150 -170 300 360"
    role="img"
    aria-label="A constable with a large mustache and a notebook"
  >
    <path d="M-128 200Q-126 96-40 84H40Q126 96 128 200Z" fill="#2a3f78"/>
    <path d="M-46 80V112H46V80M0 112V200" fill="#1f2f5c"/>
    for y in [134, 168] { <circle cx="14" cy={y} r="7" fill="#dfe5ec"/> }
    for side in [-1, 1] { <circle cx={side * 68} cy="22" r="15" fill="#e9a983"/> }
    <ellipse cy="22" rx="68" ry="76" fill="#f2bd96"/>
    for side in [-1, 1] {
      <ellipse cx={side * 26} cy="4" rx="13" ry="12" fill="white"/>
      <circle class="blinking" cx={side * 26 + 4} cy="5" r="4.5" fill={ink}/>
    }
    <path d="M-44-12L-14-8M14-16Q30-28 46-16" fill="none" stroke="#7a3d1c" stroke-width="8"/>
    <ellipse key={speech} class="talking" cy="68" rx="14" ry="12" fill="#7c1730"/>
    <path
      d="M0 38Q-34 28-50 48Q-64 56-76 38Q-74 78-34 70Q-10 66 0 54Q10 66 34 70Q74 78 76 38Q64 56 50 48Q34 28 0 38Z"
      fill="#9a4f24"
    />
    <ellipse cy="28" rx="17" ry="14" fill="#e98470"/>
    <circle cy="-152" r="10" fill="#dfe5ec"/>
    <path d="M-68-30Q-70-148 0-148T68-30Z" fill="#2a3f78"/>
    <path d="M-84-18Q-76-44 0-46T84-18Q0-38-84-18Z" fill="#1f2f5c"/>
    <path
      d="M0-122l8 16l17-5l-5 17l15 9l-16 8l4 17l-16-6l-7 14l-7-14l-16 6l4-17l-16-8l15-9l-5-17l17 5Z"
      fill="#dfe5ec"
    />
    <circle cy="-86" r="9" fill="#d8322f"/>
    <g transform="translate(-84 146) rotate(-12)">
      <rect x="-34" y="-42" width="68" height="92" rx="5" fill="#fffaf0"/>
      <path d="M-20-48v12M0-48v12M20-48v12M-20-16H20M-20 0H12" stroke-width="3"/>
      <circle cx="-30" cy="28" r="18" fill="#f2bd96"/>
    </g>
  </svg>
}
