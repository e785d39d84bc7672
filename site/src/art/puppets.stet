// The puppets, who all face right. A head is centered on the origin, and a body stands on it.
// Whatever draws them gives them their outlines, with the class "inked".
import ../motion/pose { Mood }
import ../rules/troupe { Puppet }

pub const ink: Literal = "#2b1420"

pub table cloth(puppet: Puppet) -> Literal {
  :punch  => "#d8322f"
  :judy   => "#4f8fdc"
  :clown  => "#3fae63"
  :doctor => "#5b4678"
  :ghost  => "#eef5fb"
  :dog    => "#c98a4b"
}

pub view Body(puppet: Puppet) {
  <path d="M-26-132Q-48-110-52-40L-58 44Q0 58 58 44L52-40Q48-110 26-132Z" fill={cloth(puppet)}/>
  match puppet {
    :punch => {
      <path d="M-12-128L-16 50H24L18-128Z" fill="#f7c531"/>
      <Buttons color="#d8322f"/>
      <Ruff color="#fffaf0"/>
    }
    :judy => {
      <path d="M-18-108H26L28-66Q44-30 44 30H-36Q-36-30-20-66Z" fill="#fffaf0"/>
      <path d="M-20-66H28M-10-42H18V-24Q4-12-10-24Z" fill="#f7b6c8"/>
    }
    :clown => {
      <Buttons color="#ff8a2b"/>
      <Ruff color="#f7c531"/>
    }
    :doctor => {
      <path d="M-18-130L4-64L26-130Z" fill="#fffaf0"/>
      <path d="M4-64V50M-24-124Q-40-70-22-56" fill="none"/>
      <circle cx="-20" cy="-48" r="10" fill="#cfd8df"/>
    }
    :ghost => <path
      d="M-24-80Q-32-30-26 20M4-60Q10-20 4 30M30-84Q36-40 34 0"
      fill="none"
      stroke="#b5c8dc"
    />
    :dog => {
      <ellipse cx="6" cy="-44" rx="27" ry="54" fill="#f8e6c8" stroke="none"/>
      <Ruff color="#e0508a"/>
    }
  }
}

view Buttons(color: Literal) {
  for y in [-86, -56, -26] { <circle cx="4" cy={y} r="8" fill={color}/> }
}

view Ruff(color: Literal) {
  for x in [-36, 36, -19, 19, 0] {
    <circle cx={x} cy={-116 - x.abs() / 3} r="14" fill={color}/>
  }
}

pub view Head(puppet: Puppet, mood: Mood) {
  match puppet {
    :punch => <PunchHead mood={mood}/>
    :judy => <JudyHead mood={mood}/>
    :clown => <ClownHead mood={mood}/>
    :doctor => <DoctorHead mood={mood}/>
    :ghost => <GhostHead mood={mood}/>
    :dog => <DogHead mood={mood}/>
  }
}

view PunchHead(mood: Mood) {
  <path d="M-40 0A40 40 0 0 1 40 0Q40 16 36 24Q48 28 54 22Q50 48 6 42Q-40 40-40 0Z" fill="#ffcfa3"/>
  <Face mood={mood}/>
  <path d="M16 0Q44-14 60 4Q66 14 56 19Q44 8 20 13" fill="#f0705c"/>
  <path d="M-38-24Q-34-92 22-90Q46-88 52-68Q26-76 34-28Z" fill="#d8322f"/>
  <path d="M-43-14Q-4-36 40-22L38-35Q-6-50-42-28Z" fill="#f7c531"/>
  <circle cx="54" cy="-62" r="8" fill="#f7c531"/>
}

view JudyHead(mood: Mood) {
  for y in [-8, 10, 27] {
    <circle cx="-40" cy={y} r="12" fill="#f2bf45"/>
    <circle cx="39" cy={y} r="11" fill="#f2bf45"/>
  }
  <circle r="40" fill="#ffd9b8"/>
  <Face mood={mood}/>
  <path d="M16 2Q38 2 36 10Q30 15 17 12" fill="#f7a28c"/>
  <path d="M-40-30Q-52-78 0-78Q50-78 40-30Z" fill="#fffaf0"/>
  <path d="M-42-42Q0-62 42-42" fill="none" stroke="#4f8fdc" stroke-width="9"/>
  for x in [-40, 40, -21, 21, 0] {
    <circle cx={x} cy={-37 + x * x / 140} r="12" fill="#fffaf0"/>
  }
}

view ClownHead(mood: Mood) {
  for side in [-1, 1] {
    <circle cx={side * 34} cy="-28" r="17" fill="#ff8a2b"/>
    <circle cx={side * 44} cy="8" r="14" fill="#ff8a2b"/>
    <circle cx={side * 48} cy="-12" r="17" fill="#ff8a2b"/>
  }
  <circle r="40" fill="#fffaf0"/>
  <path d="M-8 20Q8 36 26 20" fill="none" stroke="#f58b8b" stroke-width="15"/>
  <Face mood={mood}/>
  <circle cx="14" cy="7" r="10" fill="#e5302d"/>
  <path d="M-20-36L4-84L22-36Q0-30-20-36Z" fill="#3fae63"/>
  <circle cx="4" cy="-84" r="8" fill="#f7c531"/>
}

view DoctorHead(mood: Mood) {
  <circle r="40" fill="#c98f66"/>
  <Face mood={mood}/>
  <circle cx="-5" cy="-8" r="14" fill="none" stroke="#f7c531"/>
  <circle cx="23" cy="-8" r="14" fill="none" stroke="#f7c531"/>
  <path d="M11 8Q-6 4-24 20Q-2 26 11 16Q26 26 46 18Q28 4 11 8Z" fill="#f1eef0"/>
  <path d="M-28-30L-33-88H33L28-30Z" fill="#3a3044"/>
  <path d="M-29-46H29V-32H-29Z" fill="#a884d8"/>
  <rect x="-48" y="-34" width="96" height="10" rx="5" fill="#3a3044"/>
}

view GhostHead(mood: Mood) {
  <path d="M-40 58Q-52-20-30-46Q-20-60-28-76Q46-66 45 0Q46 30 40 58" fill="#eef5fb"/>
  <ellipse cx="9" cy="-8" rx="31" ry="17" fill="#b5c8dc" stroke="none"/>
  <Eyes mood={mood}/>
  <Mouth mood={if mood == :cheery { Mood.shocked } else { mood }}/>
}

view DogHead(mood: Mood) {
  <path d="M22-36Q58-48 58-4Q44 6 36-14Z" fill="#6f4326"/>
  <circle r="40" fill="#dea566"/>
  <ellipse cx="20" cy="18" rx="34" ry="22" fill="#f8e6c8"/>
  <Eyes mood={mood}/>
  <Mouth mood={mood}/>
  <ellipse cx="44" cy="7" rx="11" ry="8" fill={ink}/>
  <path d="M-16-38Q-62-46-60 18Q-46 36-32 12Q-26-14-16-38Z" fill="#6f4326"/>
}

view Face(mood: Mood) {
  <circle
    cx="-21"
    cy="14"
    r={if mood == :smitten { 13 } else { 9 }}
    fill="#f2766b"
    opacity="0.6"
    stroke="none"
  />
  <Eyes mood={mood}/>
  <Mouth mood={mood}/>
}

pub view Eyes(mood: Mood) {
  for x in [-4, 22] {
    <g transform="translate({x} -8)" stroke-width="2.5">
      match mood {
        :dazed => <path d="M-6-6L6 6M6-6L-6 6" stroke-width="4"/>
        :smitten => <path d="M-8 2Q0-9 8 2" fill="none" stroke-width="4"/>
        :shocked => {
          <ellipse rx="12" ry="14" fill="white"/>
          <circle r="2" fill={ink}/>
        }
        :cheery | :sly => {
          <ellipse rx="9" ry="10" fill="white"/>
          <circle cx="3" cy="1" r="3.5" fill={ink}/>
          if mood == :sly { <path d="M-9-1A9 10 0 0 1 9-1Z" fill="#9a7aa0"/> }
        }
      }
    </g>
  }
}

view Mouth(mood: Mood) {
  match mood {
    :cheery => <path d="M-6 20Q10 25 25 20Q10 42-6 20Z" fill="#9c1f33"/>
    :sly | :smitten => <path d="M-4 22Q10 33 24 23" fill="none"/>
    :shocked => <ellipse cx="9" cy="27" rx="8" ry="10" fill="#571426"/>
    :dazed => <path d="M-6 27q5-6 10 0t10 0t10 0" fill="none"/>
  }
}
