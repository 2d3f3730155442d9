// The party behind the three speakers. It runs on past the stage's 800 by 520, to fill any shape.

pub view Room() {
  <rect class="wall" x="-600" y="-600" width="2000" height="1200"/>
  for stripe in -15..35 {
    <rect x={stripe * 40} y="-600" width="20" height="1000" fill="#ffffff07"/>
  }
  <rect x="-600" y="400" width="2000" height="200" fill="#00000030"/>
  for x in [-200, 40, 280, 520, 760, 1000] { <ArchedWindow x={x}/> }
  <path d="M547 240a17 17 0 1 0 14 25a14 14 0 0 1-14-25Z" fill="#fff3da"/>
  for i, x in [-170, -90, 0, 62, 262, 310, 498, 548, 742, 808, 900, 970] key i {
    <g transform="translate({x} {352 + i * 17 % 30})">
      <g class="reveler" style.animation-delay="{i * -430}ms">
        <ellipse rx="20" ry="23"/>
        <path d="M-38 190V60Q-38 26 0 24Q38 26 38 60V190Z"/>
      </g>
    </g>
  }
  for x in [-400, 0, 400, 800] { <Garland x={x}/> }
}

view ArchedWindow(x: Int) {
  <g transform="translate({x} 0)">
    <path class="sky" d="M-56 370V190a56 56 0 0 1 112 0V370Z"/>
    <path
      d="M-30 182h0M20 160h0M-18 236h0M-40 270h0"
      stroke="#fff3da"
      stroke-width="3"
      stroke-linecap="round"
    />
    <path d="M-56 370V310H-36V292H-14V322H8V280H30V304H56V370Z" fill="#00000038"/>
    <path class="frame" d="M-56 370V190a56 56 0 0 1 112 0V370ZM0 134V370M-56 216H56M-56 294H56"/>
  </g>
}

// A string of bulbs that hangs in a parabola, 400 wide.
view Garland(x: Int) {
  <path d="M{x} 8q200 88 400 0" fill="none" stroke="#00000066" stroke-width="2"/>
  for bulb in 0..8 {
    along = 25 + bulb * 50
    drop = 15 + 176 * along * (400 - along) / (400 * 400)
    <g transform="translate({x + along} {drop})" fill="hsl({44 - bulb % 2 * 30} 100% 76%)">
      <circle class="glow" r="15" style.animation-delay="{bulb * -700}ms"/>
      <circle r="6.5"/>
    </g>
  }
}
