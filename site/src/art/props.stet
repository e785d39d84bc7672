// The props and the boxes.
import ../rules/troupe { Crate, Prop }

// A prop is gripped at the origin, and reaches about 110 units up from it.
pub view PropShape(prop: Prop) {
  match prop {
    :sausages => {
      for i, (x, y, angle) in [(0, -6, 14), (4, -46, -4), (13, -84, 32), (42, -90, 122)] key i {
        <g transform="translate({x} {y}) rotate({angle})">
          <rect x="-12" y="-21" width="24" height="42" rx="12" fill="#d9604c"/>
          <path d="M-4-10V6" stroke="#f8b5a0"/>
        </g>
      }
    }
    :pan => {
      <rect x="-6" y="-50" width="12" height="64" rx="6" fill="#8a5430"/>
      <circle cy="-78" r="35" fill="#4a4f5c"/>
      <path d="M-20-82Q-18-102 2-98Q24-100 21-78Q20-56 0-58Q-24-58-20-82Z" fill="white"/>
      <circle cy="-79" r="9" fill="#f7b21e" stroke="none"/>
    }
    :fish => {
      <path d="M0-16L-22 12Q0 4 22 12ZM-22-72L-38-48L-18-42Z" fill="#2c86a0"/>
      <path d="M0-10Q-50-66 0-116Q50-66 0-10Z" fill="#62c6d4"/>
      <path d="M-21-78Q0-66 21-78M-12-56q6 8 12 0q6 8 12 0M-6-40q6 8 12 0" fill="none"/>
      <circle cx="3" cy="-91" r="5" fill="white"/>
    }
    :umbrella => {
      <path d="M0-118V6Q0 18-10 18T-20 6" fill="none" stroke-width="6"/>
      <path d="M-48-62Q-44-108 0-108T48-62Q32-74 16-62Q0-74-16-62Q-32-74-48-62Z" fill="#9a5fd0"/>
      <path d="M-16-62Q-16-94 0-108Q16-94 16-62Q0-74-16-62Z" fill="#dcc3f5"/>
    }
    :trumpet => {
      <path d="M2-60H20M2-47H20M2-34H20M-8 14H8" stroke-width="7"/>
      <rect x="-22" y="-66" width="22" height="46" rx="11" fill="none" stroke-width="11"/>
      <rect
        x="-22"
        y="-66"
        width="22"
        height="46"
        rx="11"
        fill="none"
        stroke="#f7c531"
        stroke-width="5"
      />
      <path d="M-5 12V-66Q-6-94-30-106H30Q6-94 5-66V12Z" fill="#f7c531"/>
      <ellipse cy="-107" rx="30" ry="8" fill="#b9831a"/>
    }
    :broom => {
      <rect x="-5" y="-66" width="10" height="86" rx="5" fill="#8a5430"/>
      <path d="M-12-58L-32-114Q0-124 32-114L12-58Z" fill="#e8c56c"/>
      <path d="M-7-76L-16-114M0-76V-117M7-76L16-114" stroke-width="2"/>
      <rect x="-17" y="-72" width="34" height="12" rx="4" fill="#d8322f"/>
    }
    :carrot => {
      <path
        d="M0-76Q-36-96-24-114Q-10-110-6-96Q-12-122 0-124Q12-122 6-96Q10-110 24-114Q36-96 0-76Z"
        fill="#4cb552"
      />
      <path d="M0 18Q-24-40-21-72Q0-92 21-72Q24-40 0 18Z" fill="#ff8a2b"/>
      <path d="M-20-58H-4M18-42H4M-14-26H-2" stroke-width="2.5"/>
    }
    :lollipop => {
      <rect x="-4" y="-52" width="8" height="68" rx="4" fill="#fffaf0"/>
      <circle cy="-80" r="34" fill="#f563a3"/>
      <path
        d="M0-80a5 5 0 0 1 10 0a11 11 0 0 1-22 0a17 17 0 0 1 34 0a23 23 0 0 1-46 0"
        fill="none"
        stroke="#fffaf0"
        stroke-width="5"
      />
    }
    :boot => {
      <path d="M-22 2H16L14-54Q50-56 50-92H-26Z" fill="#7d5236"/>
      <path d="M-27-90H51V-101H0V-109H-27Z" fill="#3a3044"/>
      <path d="M2-18H14M2-31H14M2-44H14" stroke="#f8e6c8"/>
    }
  }
}

table paint(crate: Crate) -> Literal {
  :striped => "#d8322f"
  :starry  => "#2f62c4"
  :spotted => "#f7c531"
}

// A box stands on the origin. Its lid is shut at 0, and wide open at 1.
pub view CrateShape(crate: Crate, lid: F64 = 0.0) {
  <rect x="-52" y="-78" width="104" height="78" rx="3" fill={paint(crate)}/>
  <g stroke="none">
    match crate {
      :striped => for x in [-37, -7, 23] {
        <rect x={x} y="-76" width="14" height="74.5" fill="#fffaf0"/>
      }
      :starry => for i, (x, y) in [(-29, -54), (0, -26), (29, -54)] key i {
        <path d="M{x} {y - 16}l5 11l12 1l-9 8l3 12l-11-6l-11 6l3-12l-9-8l12-1Z" fill="#fffaf0"/>
      }
      :spotted => for i, (x, y) in [(-32, -57), (32, -57), (0, -38), (-32, -19), (32, -19)] key i {
        <circle cx={x} cy={y} r="10" fill="#6b3f1d"/>
      }
    }
  </g>

  // The lid is in two flaps, which are too short to cover anyone's face.
  for side in [-1, 1] {
    <rect
      x="-56"
      y="-88"
      width="56"
      height="12"
      rx="3"
      fill={paint(crate)}
      transform="scale({side} 1) rotate({-150.0 * lid} -53 -79)"
    />
  }
}
