// The puppet booth itself: its painted backcloth, its shelf and its curtains.
import ../motion/pose { shelf_y, stage_height, stage_width }

pub view Backcloth() {
  <g stroke="none">
    <rect width={stage_width} height={stage_height} fill="#bfe3e6"/>
    <rect y="215" width={stage_width} height="120" fill="#d6ece3"/>
    <rect y="280" width={stage_width} height="60" fill="#f1f0d8"/>
    <circle cx="500" cy="330" r="74" fill="#fbe3a2"/>
    for i, (x, y) in [(130, 170), (430, 135), (740, 185)] key i {
      <path
        d="M{x} {y}a18 18 0 0 1 10-34a28 28 0 0 1 52-10a22 22 0 0 1 34 14a15 15 0 0 1 4 30Z"
        fill="#f2faf8"
      />
    }
    <rect y="330" width={stage_width} height="90" fill="#8fc8d0"/>
    <path
      d="M0 358{"q25 12 50 0".repeat(20)}"
      fill="none"
      stroke="#b9e0e2"
      stroke-dasharray="46 62"
    />
    <path d="M0 400Q250 376 500 396T1000 390V530H0Z" fill="#f1dcaa"/>
  </g>
}

pub view Shelf() {
  <rect x="-5" y={shelf_y} width="1010" height="46" fill="#b87942"/>
  <path d="M0 466H180M320 478H430M570 465H690M830 479H1000" stroke="#96592c" stroke-width="2"/>
  <rect x="-5" y="494" width="1010" height="40" fill="#17505c"/>
  for i in 0..25 {
    <path d="M{20 + 40 * i} 504l8 8l-8 8l-8-8Z" fill="#f0bb45" stroke="none"/>
  }
}

// They're closed at 0, and open at 1.
pub view Curtains(openness: F64) {
  <g
    class.closed={openness == 0.0}
    class.parted={openness == 1.0}
    transform="scale({1.0 - 0.91 * openness} 1)"
  >
    <Curtain/>
  </g>
  <g transform="translate({stage_width} 0) scale({0.91 * openness - 1.0} 1)"><Curtain/></g>
  <Pelmet/>
}

view Curtain() {
  <rect width="501" height={stage_height} fill="#b52335" stroke="none"/>
  for fold in 0..6 {
    <rect x={54 + 84 * fold} width="27" height={stage_height} fill="#8e1629" stroke="none"/>
  }
}

view Pelmet() {
  for i in 0..13 {
    <path
      d="M{77 * i} -5h77V34a38.5 28 0 0 1-77 0Z"
      fill={if i % 2 == 0 { "#d8322f" } else { "#fff3da" }}
    />
  }
}
